.conditions {
  display: grid;
  grid-template-columns: repeat(4, minmax(0, 9rem)) 1fr;
  align-items: end;
  gap: 0.75rem 1rem;
  padding: 0.9rem 1rem;

  @media (width < 66rem) { grid-template-columns: repeat(4, minmax(0, 1fr)) }
  @media (width < 36rem) { grid-template-columns: repeat(2, minmax(0, 1fr)) }
}

input { min-width: 0; width: 100% }

.equipment {
  display: flex;
  flex-wrap: wrap;
  align-items: center;
  justify-content: end;
  gap: 0.5rem 1.25rem;

  @media (width < 66rem) { grid-column: 1 / -1; justify-content: space-between }
}

ul { margin: 0; padding: 0; font-size: 0.85rem }

li {
  display: flex;
  align-items: center;
  gap: 0.4rem;
  margin: 0;

  :global(svg) { flex: none; width: 1rem; height: 1rem; color: var(--tone) }
}
