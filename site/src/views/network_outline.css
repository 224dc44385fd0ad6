.outline { container-type: inline-size; padding: 0 0.5rem 0.5rem }

.line {
  display: grid;
  grid-template-columns: minmax(0, 1fr) 7rem 7.5rem 8.5rem;
  align-items: center;
  gap: 0.5rem;
  width: 100%;
}

.heading { padding: 0.7rem 0.75rem 0.5rem; font-size: 0.78rem; color: var(--muted-foreground) }
.who { display: flex; flex-wrap: wrap; align-items: center; gap: 0 0.5rem; min-width: 0 }

/* A name has first call on the room. If there's little, its transfers go on the line below. */
.who .name {
  flex: 1000 1 4rem;
  max-width: max-content;
  padding-block: 0.2rem;
  white-space: normal;
  overflow-wrap: anywhere;
}

.who small { overflow: hidden; text-overflow: ellipsis; white-space: nowrap }
.who small { flex: 1; max-width: max-content; color: var(--muted-foreground) }
.volume, .rate, .pay { text-align: end; white-space: nowrap }
.volume { color: var(--muted-foreground) }

.pay { display: grid; line-height: 1.15 }
.pay small { font-size: 0.75rem }

.transfer {
  display: inline-flex;
  flex: none;
  align-items: center;
  gap: 0.25rem;
  padding: 0 0.45rem;
  border-radius: 1rem;
  font-size: 0.72rem;
  color: var(--warning);
  background: var(--warning-soft);
}

.outline :global(.tree-row):has(.moving) {
  background-color: var(--warning-soft);
  box-shadow: inset 0 0 0 1px var(--gold);
}

.outline :global(.tree-row) {
  height: auto;
  min-height: 2.35rem;
  padding-inline-end: 0.75rem;
  gap: 0;
  cursor: grab;
}

.outline :global(.tree-text) { flex: 1; min-width: 0 }
.outline :global(.tree-row[aria-expanded]) .name { font-weight: 600 }

/* A faint line runs down from each supervisor, through the indents of their team. */
.outline :global(.tree-row) {
  --indent: 1.5rem;
  padding-inline-start: calc(var(--depth) * 0.5rem + 0.25rem);
  background-image: repeating-linear-gradient(
    to right,
    transparent 0 0.9rem,
    var(--border) 0.9rem calc(0.9rem + 1px),
    transparent calc(0.9rem + 1px) var(--indent)
  );
  background-size: calc(var(--depth) * var(--indent)) 100%;
  background-repeat: no-repeat;
}

@container (max-width: 44rem) {
  .line { grid-template-columns: minmax(0, 1fr) 5rem 3.6rem 6.5rem }
  .rate :global(.old-rate), .who small { display: none }
}

@container (max-width: 32rem) {
  .line { grid-template-columns: minmax(0, 1fr) 3.4rem auto; gap: 0.3rem; font-size: 0.85rem }
  .volume, .who :global(.face), .transfer span { display: none }
  .pay { min-width: 5.2rem }
  .heading { padding-inline-end: 0.25rem; font-size: 0.75rem }
  .outline :global(.tree-row) { --indent: 1rem; padding-inline: 0.25rem }
}
