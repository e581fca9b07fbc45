.load { display: grid; flex: 1; gap: 0.3rem; min-width: 0; border-radius: 2px; outline-offset: 0.3rem }

header {
  display: flex;
  align-items: center;
  gap: 0.45rem;

  > :global(svg) { flex: none; width: 1.1rem; height: 1.1rem; color: var(--tone) }
  button { margin: -0.25rem -0.3rem -0.25rem 0; color: var(--muted-foreground) }
}

h4 { flex: 1; min-width: 0; margin: 0; font-size: 0.95rem; overflow-wrap: anywhere }

.facts {
  display: flex;
  flex-wrap: wrap;
  justify-content: space-between;
  gap: 0 0.6rem;
  margin: 0;
  color: var(--muted-foreground);
  font-size: 0.78rem;
}

.fate { margin: 0; color: var(--muted-foreground); font-size: 0.78rem; line-height: 1.1 }
.short { color: var(--missed); font-weight: 600 }

/* There's room for a fate of two lines, so that a new plan doesn't move the cards below. */
footer { display: flex; align-items: center; justify-content: space-between; gap: 0.5rem; min-height: 1.75rem }

.demote {
  flex: none;
  gap: 0.2rem;
  min-height: 1.5rem;
  padding: 0 0.35rem 0 0.55rem;
  border-radius: 1rem;
  background: color-mix(in oklab, var(--tone) 11%, transparent);
  color: var(--tone);
  font-size: 0.78rem;
  font-weight: 700;

  &:hover { background: color-mix(in oklab, var(--tone) 22%, transparent) }
  :global(svg) { width: 0.85rem; height: 0.85rem }
}
