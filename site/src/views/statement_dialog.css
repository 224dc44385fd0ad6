.statement { width: 60rem; max-width: calc(100vw - 1.5rem) }
.panel { outline: none; scroll-margin: 2rem }
.panel h2 { font-size: 1.7rem }

.figures {
  justify-content: start;
  align-items: end;
  column-gap: 3rem;
  padding: 0.8rem 1rem;
  border-radius: var(--radius);
  background: var(--muted);
}

.due { margin-inline-start: auto; text-align: end }
.due dd { font-size: 1.6rem; color: var(--primary-text) }

@media screen {
  .items { max-height: 48dvh }
}

@media print {
  .statement { width: 100%; max-width: none; color-scheme: light; color: black; background: none }
  .items { font-size: 0.75rem }
  footer { display: none }
}
