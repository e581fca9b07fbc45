/* The player is dark whatever the page is, like the panel of a generator. */
.player {
  color-scheme: dark;
  overflow: hidden;
  border-radius: calc(var(--radius) * 1.4);
  background: #111729;
  color: #eef1f8;
  font-variant-numeric: tabular-nums;
}

.dials {
  display: grid;
  grid-template-columns: 1fr repeat(3, minmax(0, 14rem));
  align-items: center;
  gap: 0.6rem 2rem;
  padding: 0.7rem 1.25rem;

  @media (width < 56rem) { grid-template-columns: repeat(2, minmax(0, 1fr)); column-gap: 1rem }
}

.clock {
  display: flex;
  flex-wrap: wrap;
  align-items: baseline;
  gap: 0 0.75rem;

  b { font-size: 2.3rem; line-height: 1 }
  span { color: #aab3cc }
}

.gauge {
  display: grid;
  grid-template-columns: 1fr auto;
  gap: 0.15rem;
  font-size: 0.88rem;

  small { grid-column: 1 / -1; color: #aab3cc; font-size: 0.75rem }
}

.bar {
  position: relative;
  grid-column: 1 / -1;
  height: 0.45rem;
  overflow: hidden;
  border-radius: 1rem;
  background: #2a3350;

  i { position: absolute; inset-block: 0; background: var(--tone, #dfe6fa); transition: width 0.3s }
  .pale { opacity: 0.4 }
}

.transport {
  display: grid;
  grid-template-columns: 10.5rem minmax(0, 1fr) minmax(0, 1fr);
  align-items: center;
  gap: 0.4rem 1.25rem;
  padding: 0.5rem 1.25rem;

  @media (width < 56rem) { grid-template-columns: 10rem minmax(0, 1fr); column-gap: 0.75rem }
}

button, button:hover { background: #fbbf24; color: #1c1500; font-weight: 700 }
input { width: 100% }

/* It keeps its height, so that the page doesn't jump as the outage plays. */
.news {
  align-content: center;
  height: 2.5rem;
  margin: 0;
  overflow-y: auto;
  color: #cdd4e8;
  font-size: 0.85rem;
  line-height: 1.2rem;

  a { color: inherit; white-space: nowrap }

  @media (width < 56rem) { grid-column: 1 / -1 }
}
