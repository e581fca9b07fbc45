.panel { padding: 0.25rem 1.25rem 0.5rem }
.panel :global(tr) { --row-background: var(--panel) }
.panel :global(th) { background: var(--panel) }
.panel :global(td) { padding-block: 0.25rem }
.move { color: var(--tone) }

/* A new plan sorts the rows again, and the browser would scroll the page to follow one. */
.panel { overflow-anchor: none }
