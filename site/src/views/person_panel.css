header { --face-size: 2.75rem; display: flex; align-items: center; gap: 0.75rem }
hgroup { flex: 1; min-width: 0; overflow-wrap: anywhere }
header button { align-self: start }

.next-tier { display: grid; gap: 0.3rem; margin-top: -0.3rem; color: var(--muted-foreground) }
.progress { height: 0.35rem; overflow: hidden; border-radius: 1rem; background: var(--accent) }
.progress span { display: block; height: 100%; background: var(--primary); transition: width 0.3s }

.history li {
  display: grid;
  grid-template-columns: 8.2rem minmax(0, 1fr) auto;
  align-items: baseline;
  gap: 0.5rem;
  padding-block: 0.15rem;
}

.history span { color: var(--muted-foreground) }
.history strong { font-weight: 600 }
