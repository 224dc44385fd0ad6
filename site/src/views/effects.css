li {
  display: grid;
  grid-template-columns: auto minmax(0, 1fr) 7rem;
  align-items: center;
  gap: 0.15rem 0.6rem;
  padding: 0.5rem 0;
  border-bottom: 1px solid var(--border);
}

li > :global(:first-child) { grid-row: span 2 }
li > :global(.gain) { justify-self: end }
.name { font-weight: 600; overflow-wrap: anywhere }
.volumes { grid-column: 2 / -1 }
.why small, .volumes { color: var(--muted-foreground) }

.company {
  display: grid;
  place-items: center;
  width: 1.7rem;
  height: 1.7rem;
  border-radius: 50%;
  color: var(--muted-foreground);
  background: var(--accent);
}

.swing {
  position: relative;
  height: 0.9rem;
  background: linear-gradient(var(--input), var(--input)) center / 1px 100% no-repeat;
}

.swing span { position: absolute; inset-block: 0.15rem; transition: width 0.25s }
.up { left: 50%; border-radius: 0 3px 3px 0; background: var(--success-mark) }
.down { right: 50%; border-radius: 3px 0 0 3px; background: var(--destructive) }

.balance { font-size: 0.85rem; color: var(--muted-foreground) }
