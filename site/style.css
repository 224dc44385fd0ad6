@import "stet/look";

/* This sheet has what the views share. Each view's own rules are in the sheet beside it. */
@palette { color: #0a7552; gray: warm }

:root {
  --radius: 10px;
  --font-heading: "Iowan Old Style", "Palatino Linotype", Palatino, Georgia, "Liberation Serif", serif;
  --paper: light-dark(#f6f3ea, #12100e);
  --forest: #0b3d2e;
  --gold: #f2b134;
}

body { min-height: 100dvh; background: var(--paper); font-variant-numeric: tabular-nums }

/* Each role has one color wherever it's drawn. */
[data-role="agent"] { --role: light-dark(#e9a521, #e6ac3c) }
[data-role="supervisor"] { --role: light-dark(#1fa37f, #3bbd98) }
[data-role="partner"] { --role: light-dark(#6f66d8, #958ef0) }
[data-role="company"] { --role: light-dark(#8a938d, #77817b) }

@media print {
  body { min-height: 0; background: none }
}

.card { background: var(--card); min-width: 0; overflow-wrap: break-word }

/* A panel is a column of short sections, each under a small heading. */
.panel { display: grid; grid-template-columns: minmax(0, 1fr); gap: 1rem; padding: 1.1rem 1.25rem }
.panel :is(h2, h3, p) { margin: 0 }
.panel h2 { font-family: var(--font-heading); font-size: 1.35rem }

.panel h3 {
  font-size: 0.75rem;
  font-weight: 600;
  letter-spacing: 0.05em;
  text-transform: uppercase;
  color: var(--muted-foreground);
}

.panel > section { display: grid; grid-template-columns: minmax(0, 1fr); gap: 0.5rem }
.bare { margin: 0; padding: 0; list-style: none }
.bare > li { margin: 0 }

.figures {
  display: flex;
  flex-wrap: wrap;
  justify-content: space-between;
  gap: 0.5rem 1.5rem;
  margin: 0;
}

.figures dt { font-size: 0.8rem; color: var(--muted-foreground) }
.figures dd { margin: 0; font-size: 1.2rem; font-weight: 600 }

dialog .panel { padding: 0; max-width: none }
.wide-dialog { width: 44rem; max-width: calc(100vw - 1.5rem) }

.pasted {
  height: 13rem;
  font-family: var(--font-mono, monospace);
  font-size: 0.85rem;
  tab-size: 4;
  field-sizing: fixed;
}
