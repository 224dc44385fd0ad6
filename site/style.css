@import "stet/look";

/* This sheet has what the views share. Each view's own rules are in the sheet beside it. */
@palette { color: #0a7552; gray: warm }

:root {
  --radius: 10px;
  --font-heading: "Iowan Old Style", "Palatino Linotype", Palatino, Georgia, "Liberation Serif", serif;
  --paper: light-dark(#f6f3ea, #121513);
  --forest: #0b3d2e;
  --gold: #f2b134;
}

body { background: var(--paper); font-variant-numeric: tabular-nums }

/* Each role has one color wherever it's drawn. */
[data-role="agent"] { --role: light-dark(#e9a521, #e6ac3c) }
[data-role="supervisor"] { --role: light-dark(#1fa37f, #3bbd98) }
[data-role="partner"] { --role: light-dark(#6f66d8, #958ef0) }
[data-role="company"] { --role: light-dark(#8a938d, #77817b) }

.card { background: var(--card); min-width: 0 }
