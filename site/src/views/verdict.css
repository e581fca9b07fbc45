.verdict {
  display: grid;
  grid-template-columns: minmax(0, 1fr) clamp(27rem, 42%, 32rem);
  align-items: center;
  gap: 1rem 3rem;

  /* There's room for the longer figures, so that a new plan doesn't move the rest of the page. */
  @media screen { min-height: 7.5rem }
  @media (width < 56rem) { grid-template-columns: minmax(0, 1fr) }
}

[data-mood="calm"] { --mood: var(--off) }
[data-mood="good"] { --mood: var(--essential) }
[data-mood="wary"] { --mood: var(--generator) }
[data-mood="bad"] { --mood: var(--missed); h2 { color: var(--missed) } }

.finding {
  display: flex;
  align-items: center;
  gap: 1rem;

  > :global(svg) {
    flex: none;
    box-sizing: content-box;
    width: 2rem;
    height: 2rem;
    padding: 0.7rem;
    border-radius: 50%;
    background: color-mix(in oklab, var(--mood) 14%, transparent);
    color: var(--mood);
  }

  h2 { margin: 0; font-size: clamp(1.3rem, 2.6vw, 1.9rem); line-height: 1.15 }
  p { margin: 0.25rem 0 0; color: var(--muted-foreground); overflow-wrap: anywhere }
}

.reach { margin: 0; font-size: 0.85rem }
figcaption { margin: 0 0 0.2rem; color: var(--muted-foreground); font-size: 0.78rem }

dl { display: grid; grid-template-columns: auto 1fr auto; gap: 0.1rem 0.75rem; margin: 0 }
dl > div { display: grid; grid-column: 1 / -1; grid-template-columns: subgrid; align-items: center }
dt, dd { margin: 0; color: inherit }

.bar {
  position: relative;
  height: 0.6rem;
  border-radius: 1rem;
  background: var(--track);

  span { display: block; height: 100%; border-radius: inherit; background: var(--tone); transition: width 0.3s }
  i { position: absolute; inset-block: -0.4rem; border-left: 2px solid var(--foreground) }
}

.figure {
  min-width: 3rem;
  max-width: min(13rem, 32vw);
  padding-block: 0.15rem;
  font-weight: 700;
  line-height: 1.15;
  text-align: end;
}

.short { color: var(--missed) }
