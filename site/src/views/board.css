.board {
  display: grid;
  grid-template-columns: repeat(4, minmax(0, 1fr));
  gap: 0.75rem;

  @media (width < 66rem) { grid-template-columns: repeat(2, minmax(0, 1fr)) }
  @media (width < 36rem) { grid-template-columns: minmax(0, 1fr) }
}

.column {
  display: flex;
  flex-direction: column;
  gap: 0.6rem;
  padding: 0.6rem;
  border-top: 4px solid var(--tone);
  border-radius: var(--radius);
  background: color-mix(in oklab, var(--tone) 9%, var(--paper));
}

/* There's room for a shortfall, so that a new plan doesn't move the cards. */
header {
  display: grid;
  grid-template-columns: 1fr auto;
  align-content: start;
  align-items: baseline;
  min-height: 4.3rem;
  padding-inline: 0.25rem;
}

.lasts {
  margin-inline-start: 0.75rem;
  font-size: 0.85rem;
  font-weight: 700;
  line-height: 1.1;
  text-align: end;
  text-wrap: pretty;
}

.short { color: var(--missed) }
h3 { margin: 0; color: var(--tone); font-size: 1.05rem }
.promise { grid-column: 1 / -1; margin: 0; color: var(--muted-foreground); font-size: 0.82rem }

/* The list fills its column, so that there's always somewhere to drop a card. */
.cards { flex: 1; min-height: 4rem }
.add { color: var(--muted-foreground) }
.cards > :global(li) { padding-block: 0.55rem }
