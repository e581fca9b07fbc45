.panel {
  padding: 0.25rem 1.25rem 0.5rem;
  border: 1px solid var(--border);
  border-radius: var(--radius);
  background: var(--panel);
}

.panel :global(tr) { --row-background: var(--panel) }
.panel :global(th) { background: var(--panel) }
.panel :global(td) { padding-block: 0.25rem }
.move { color: var(--tone) }
