/* An SVG's y axis points down, so each chart is flipped. */
svg { display: block; width: 100%; max-width: none; overflow: visible; scale: 1 -1 }
.power { height: 8.5rem }
.level { height: 3.25rem }

polygon, line { vector-effect: non-scaling-stroke }
polygon { fill: var(--tone) }

.rating {
  fill: color-mix(in oklab, var(--track) 55%, transparent);
  stroke: var(--muted-foreground);
  stroke-dasharray: 4 3;
}

.surge { stroke: var(--foreground); stroke-width: 2 }
.left { fill-opacity: 0.28 }
