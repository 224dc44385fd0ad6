.moves { display: grid; gap: 0.4rem }

.moves li {
  display: flex;
  align-items: center;
  justify-content: space-between;
  gap: 0.5rem;
  padding: 0.45rem 0.4rem 0.45rem 0.75rem;
  border-radius: var(--radius);
  background: var(--warning-soft);
}

.moves button { flex: none }

.banner {
  display: flex;
  flex-wrap: wrap;
  align-items: center;
  gap: 0.5rem;
  padding: 0.5rem 0.75rem 0.5rem 1.25rem;
  border: 1px solid var(--gold);
  border-radius: var(--radius);
  background: var(--warning-soft);
}

.banner .end { margin-inline-start: auto }

.date { display: flex; align-items: center }
.date h2 { flex: 1 }
