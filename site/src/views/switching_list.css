.print { margin-inline-start: auto }
.basis { margin: -0.5rem 0 0.75rem; font-weight: 600 }

.sheet {
  columns: 22rem;
  column-gap: 2.5rem;
  column-rule: 1px solid var(--border);
  padding: 1.25rem 1.25rem 0.25rem;
  font-size: 0.88rem;
}

article { padding-bottom: 1.1rem; break-inside: avoid }
article p { margin: 0 }

h3 {
  margin: 0 0 0.35rem;
  padding-bottom: 0.2rem;
  border-bottom: 1px solid var(--border);
  font-size: 0.95rem;
}

ol { display: flow-root; margin: 0; padding-inline-start: 1.6rem }
li { clear: both; margin: 0; padding-block: 0.15rem; overflow-wrap: anywhere }
li::marker { color: var(--muted-foreground); font-weight: 400 }

.changeover { color: var(--tone, inherit); font-weight: 700 }
.peak { float: inline-end; margin: 0.1rem 0 0 0.5rem; color: var(--muted-foreground); font-size: 0.78rem }

.meter { display: flex; clear: both; height: 3px; margin-top: 0.15rem; background: var(--track) }
.running { background: color-mix(in oklab, var(--off) 55%, transparent) }
.surge { background: var(--tone) }

.assumptions { max-width: 60rem; margin: 0.75rem 0 0; color: var(--muted-foreground); font-size: 0.82rem }

@media print {
  .sheet { columns: 2; padding: 0; font-size: 9.5pt }
  .meter { display: none }

  /* There's a box to tick beside each step. */
  li::before {
    content: "";
    display: inline-block;
    width: 0.75em;
    height: 0.75em;
    margin-inline-end: 0.5em;
    border: 1px solid #000;
  }
}
