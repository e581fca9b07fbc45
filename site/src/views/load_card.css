.load { display: grid; flex: 1; gap: 0.3rem; min-width: 0 }

h4 {
  display: flex;
  align-items: center;
  gap: 0.45rem;
  margin: 0;
  font-size: 0.95rem;

  span { flex: 1; min-width: 0; overflow-wrap: anywhere }
  :global(svg) { flex: none; width: 1.1rem; height: 1.1rem; color: var(--tone) }
}

.facts {
  display: flex;
  flex-wrap: wrap;
  justify-content: space-between;
  gap: 0 0.6rem;
  margin: 0;
  color: var(--muted-foreground);
  font-size: 0.78rem;
}
