.demotions { background: var(--panel) }
.move { color: var(--tone) }
