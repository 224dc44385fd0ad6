.ladder { display: grid; gap: 0.55rem }

li {
  display: grid;
  grid-template-columns: minmax(0, 1fr) auto;
  align-items: baseline;
  gap: 0.15rem 0.5rem;
}

strong, .share { font-weight: 600 }
small { color: var(--muted-foreground) }

.track {
  position: relative;
  grid-column: 1 / -1;
  height: 0.75rem;
  border-radius: 3px;
  background: var(--secondary);
}

.track span {
  position: absolute;
  inset-block: 0;
  min-width: 2px;
  border-radius: 3px;
  background: var(--role);
  transition: left 0.3s, width 0.3s;
}
