.timeline {
  --label-width: clamp(5.5rem, 16vw, 10rem);
  --edge: clamp(0.6rem, 2vw, 1.25rem);
  --strip-height: 0.95rem;
  position: relative;
  padding: 0.75rem var(--edge) 1rem;
  font-size: 0.85rem;
}

.lane { display: grid; grid-template-columns: var(--label-width) minmax(0, 1fr); align-items: center }
.chart { margin-block: 0.75rem }
.track { padding-block: 0.1rem }
.plot { position: relative }

.lane-label {
  display: grid;
  padding-inline-end: 0.5rem;

  span { overflow: hidden; text-overflow: ellipsis; white-space: nowrap }
  small { color: var(--muted-foreground); font-size: 0.75rem }
}

.axis .plot { height: 1.5rem; overflow: hidden }

.tick {
  position: absolute;
  bottom: 0.15rem;
  padding-left: 0.25rem;
  border-left: 1px solid var(--muted-foreground);
  color: var(--muted-foreground);
  font-size: 0.75rem;
  white-space: nowrap;

  @media (width < 36rem) { &:nth-child(even) { display: none } }
}

.sources {
  height: 1.3rem;
  background: var(--track);

  span {
    position: absolute;
    inset-block: 0;
    overflow: hidden;
    background: var(--tone);
    color: var(--panel);
    font-size: 0.75rem;
    font-weight: 700;
    line-height: 1.3rem;
    text-indent: 0.4rem;
    container-type: inline-size;
  }

  /* A label that wouldn't fit is left to the color. */
  b { @container (width < 4rem) { opacity: 0 } }
}

.overlay {
  position: absolute;
  inset: 2.25rem var(--edge) 0.6rem calc(var(--edge) + var(--label-width));
  pointer-events: none;
}

.playhead { position: absolute; inset-block: 0; border-left: 1px solid var(--foreground); opacity: 0.5 }

.stop {
  position: absolute;
  inset-block: 0;
  border-left: 2px solid var(--missed);

  span {
    position: absolute;
    top: 2.4rem;
    padding: 0.1rem 0.4rem;
    background: var(--missed);
    color: var(--panel);
    font-weight: 700;
    white-space: nowrap;
  }

  &.late span { right: 0 }
}

.legend {
  display: flex;
  flex-wrap: wrap;
  gap: 0.1rem 1.1rem;
  margin: 0;
  padding: 0;
  color: var(--muted-foreground);
  font-size: 0.82rem;

  li { display: flex; align-items: center; gap: 0.35rem; margin: 0 }
  i { flex: none; width: 1.1rem; height: 0.75rem }
  .key-missed { background: var(--hatch) }
  .key-surge { width: 2px; background: var(--foreground) }
  .key-rating { height: 0; border-top: 1px dashed }
  .key-reserve { background: linear-gradient(90deg, var(--generator) 50%, var(--battery) 50%) }
}
