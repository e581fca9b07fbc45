.toolbar {
  display: flex;
  align-items: center;
  gap: 0.75rem;
  padding-block: 0.6rem;
  border-bottom: 1px solid var(--border);
  background: var(--paper);

  @media screen and (width >= 36rem) { position: sticky; top: 0; z-index: 5 }
  @media print { background: none }
}

img { flex: none; @media (width < 36rem) { display: none } }
hgroup { flex: 1; min-width: 0; margin: 0 }
h1 { margin: 0; font-size: clamp(0.85rem, 3.6vw, 1.05rem); line-height: 1.2 }

hgroup p {
  margin: 0;
  overflow: hidden;
  font-size: 0.85rem;
  text-overflow: ellipsis;
  white-space: nowrap;
}

nav {
  display: flex;
  gap: 1.25rem;
  margin-inline-end: 1rem;

  @media (width < 56rem) { display: none }
  a { color: var(--muted-foreground); text-decoration: none }
  a:hover { color: var(--foreground) }
}

.tools { display: flex }
