.conditions {
  display: grid;
  grid-template-columns: repeat(4, minmax(0, 9rem)) 1fr;
  align-items: end;
  gap: 0.75rem 1rem;
  padding: 0.9rem 1rem;

  @media (width < 66rem) { grid-template-columns: repeat(4, minmax(0, 1fr)) }
  @media (width < 36rem) { grid-template-columns: repeat(2, minmax(0, 1fr)) }
}

input { min-width: 0; width: 100% }

/* A refusal comes as its field is left. If it took up room, it would move what was being clicked. */
.refusals {
  position: fixed;
  inset: auto 1rem 4.5rem;
  z-index: 10;
  width: fit-content;
  margin-inline: auto;
  padding: 0.5rem 1rem;
  border: 1px solid var(--missed);
  border-radius: var(--radius);
  background: var(--panel);
  box-shadow: 0 4px 16px #0003;
}

.refusals > :global(*) { display: flex; align-items: center; justify-content: space-between; gap: 1rem }
.refusals .field-error { margin: 0 }

.equipment {
  display: flex;
  flex-wrap: wrap;
  align-items: center;
  justify-content: end;
  gap: 0.5rem 1.25rem;

  @media (width < 66rem) { grid-column: 1 / -1; justify-content: space-between }
}

ul { margin: 0; padding: 0; font-size: 0.85rem }

li {
  display: flex;
  align-items: center;
  gap: 0.4rem;
  margin: 0;

  :global(svg) { flex: none; width: 1rem; height: 1rem; color: var(--tone) }
}
