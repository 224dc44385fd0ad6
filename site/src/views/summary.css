.summary {
  display: grid;
  grid-template-columns: 19rem minmax(0, 1fr);
  align-items: center;
  gap: 0.75rem 2rem;
}

.month { display: flex; align-items: center }
h2 { min-width: 12.2rem; margin: 0; font-family: var(--font-heading); font-size: 1.7rem }
.fees { margin: 0.15rem 0 0; color: var(--muted-foreground) }
.fees strong { font-size: 1.1rem; color: var(--foreground) }

.closed { margin-inline-start: 0.6rem }

.slices { display: flex; gap: 2px; height: 0.8rem; overflow: hidden; border-radius: 0.4rem }
.slices:empty { background: var(--accent) }
.slices span { background: var(--role); transition: width 0.3s }

dl {
  display: grid;
  grid-template-columns: repeat(4, auto);
  justify-content: space-between;
  gap: 0.4rem 1rem;
  margin: 0.55rem 0 0;
}

dl div { display: flex; flex-wrap: wrap; align-items: baseline; gap: 0 0.5rem }
dt { color: var(--muted-foreground) }

dt::before {
  content: "";
  display: inline-block;
  width: 0.6rem;
  height: 0.6rem;
  margin-inline-end: 0.4rem;
  border-radius: 2px;
  background: var(--role);
}

dd { margin: 0; font-weight: 600 }

@media (max-width: 56rem) {
  .summary { grid-template-columns: minmax(0, 1fr) }
}

@media (max-width: 36rem) {
  dl { grid-template-columns: 1fr 1fr }
  dl div { flex-direction: column }
}
