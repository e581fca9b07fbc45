@import "stet/look";

@palette { color: #b45309; gray: warm; buttons: ink }

:root {
  --radius: 10px;
  --essential: light-dark(#0b7a6e, #3ccbb8);
  --important: light-dark(#2a5fd0, #7fa8ff);
  --comfort: light-dark(#8b45c8, #c79bf5);
  --off: light-dark(#6f6a64, #a39d95);
  --generator: light-dark(#c26a05, #f5b041);
  --battery: light-dark(#4d8a12, #9ad655);
  --missed: light-dark(#c62f2f, #ff8080);
  --paper: light-dark(#f6f3ee, #151412);
  --panel: light-dark(#fff, #211f1c);
  --track: light-dark(#ebe7e0, #35322d);
  --hatch: repeating-linear-gradient(135deg, var(--missed) 0 1.5px, transparent 1.5px 4px);
}

html, body { background: var(--paper) }

/* Anything that belongs to a column or a source takes its color from --tone. */
[data-tone="essential"] { --tone: var(--essential) }
[data-tone="important"] { --tone: var(--important) }
[data-tone="comfort"] { --tone: var(--comfort) }
[data-tone="off"] { --tone: var(--off) }
[data-tone="generator"] { --tone: var(--generator) }
[data-tone="battery"] { --tone: var(--battery) }

html { scroll-padding-top: 5rem }

.page { max-width: 84rem; margin-inline: auto; padding: 0 clamp(0.75rem, 2.5vw, 2rem) 4rem }

main {
  display: grid;
  grid-template-columns: minmax(0, 1fr);
  gap: 1.25rem;
  padding-top: 1.25rem;
}

main > section:has(> .section-head) { margin-top: 0.75rem }

.panel {
  border: 1px solid var(--border);
  border-radius: var(--radius);
  background: var(--panel);
}

.section-head {
  display: flex;
  flex-wrap: wrap;
  align-items: baseline;
  gap: 0.25rem 1rem;
  margin-bottom: 0.75rem;

  h2 { margin: 0; font-size: 1.2rem }
  p { margin: 0; color: var(--muted-foreground) }
}

.field-pair {
  display: grid;
  grid-template-columns: repeat(2, minmax(0, 1fr));
  align-items: start;
  gap: 1rem;
}

small:empty { display: none }

@media print {
  html, body { background: none }
  .page { padding: 0 }
  main { display: block }
  .panel { border: 0 }
  .screen-only { display: none !important }
}
