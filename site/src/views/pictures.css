/* The scene sets --daylight, from 0% at night to 100% by day. */
svg { display: block; width: 100%; max-width: 6.25rem; height: auto; overflow: visible }
svg * { transition: fill 0.3s, stroke 0.3s, opacity 0.3s }

.wall { fill: color-mix(in oklab, #f3e7d3 var(--daylight), #46507a) }
.roof { fill: color-mix(in oklab, #b4532f var(--daylight), #4b3552) }
.engine { fill: color-mix(in oklab, #f0a92a var(--daylight), #96702e) }
.dark { fill: #1b2238 }

.line {
  fill: none;
  stroke: color-mix(in oklab, #39425c var(--daylight), #7782ad);
  stroke-linecap: round;
  stroke-linejoin: round;
  stroke-width: 2.5;
}

.lit, .cell, .water { fill: #293150 }
.on .lit { fill: #ffd34d; filter: drop-shadow(0 0 3px #ffbf1f) }
.on .cell { fill: #86e05a; filter: drop-shadow(0 0 3px #86e05a) }
.on .water { fill: #6fd3ff; filter: drop-shadow(0 0 3px #6fd3ff) }

.beam { fill: #ffe08a; opacity: 0 }
.on .beam { opacity: 0.24 }

.flow { fill: none; stroke: #6fd3ff; stroke-dasharray: 5 5; stroke-width: 3; opacity: 0 }
.on .flow { opacity: 1 }

.fan { stroke: #566089; stroke-linecap: round; stroke-width: 3.5 }
.on .fan { stroke: #d9f3ff }

.smoke { fill: #aab0c2; opacity: 0 }
.fan, .smoke { transform-box: fill-box; transform-origin: center }

@media (prefers-reduced-motion: no-preference) {
  .on .flow { animation: flow 0.5s linear infinite }
  .on .fan { animation: spin 0.7s linear infinite }
  .on .car { animation: ride 3s ease-in-out infinite alternate }
  .on .smoke { animation: rise 2.1s ease-out infinite }
  .on .smoke:nth-of-type(2) { animation-delay: -0.7s }
  .on .smoke:nth-of-type(3) { animation-delay: -1.4s }
}

@keyframes flow { to { stroke-dashoffset: -10 } }
@keyframes spin { to { rotate: 1turn } }
@keyframes ride { to { translate: 0 -84px } }
@keyframes rise { from { opacity: 0.7; scale: 0.5 } to { translate: 8px -40px; scale: 1.8 } }
