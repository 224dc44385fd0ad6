.statement { width: 60rem; max-width: calc(100vw - 1.5rem) }
.panel { outline: none; scroll-margin: 2rem }
.panel h2 { font-size: 1.7rem }
hgroup { overflow-wrap: anywhere }

.figures {
  justify-content: start;
  align-items: end;
  column-gap: 3rem;
  padding: 0.8rem 1rem;
  border-radius: var(--radius);
  background: var(--muted);
}

.due { margin-inline-start: auto; text-align: end }
.due dd { font-size: min(1.6rem, 6.5vw); color: var(--primary-text) }

@media screen {
  .items { max-height: 48dvh }

  /* A long list's columns are fixed, and cut off what's too wide. Here a sum takes the room that it
     needs, and the words wrap in what's left. */
  .items :global(table) { table-layout: auto; min-width: 0 !important }
  .items :global(td.wraps) { white-space: normal }
  .items :global(td.wraps:first-child) { min-width: 8rem; overflow-wrap: anywhere }
}

@media screen and (48rem <= width < 60rem) {
  .items :global(table) { font-size: 0.75rem }
}

@media print {
  .statement { width: 100%; max-width: none; color-scheme: light; color: black; background: none }
  .items { font-size: 0.75rem }
  footer { display: none }
}
