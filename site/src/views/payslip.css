.payslip { break-inside: avoid }
ul { max-width: 28rem }

li {
  display: flex;
  flex-wrap: wrap;
  justify-content: space-between;
  gap: 0 1rem;
  padding: 0.2rem 0;
}

.part { padding-inline-start: 1rem; font-size: 0.85rem; color: var(--muted-foreground) }
.payment { border-block: 1px solid var(--border); font-weight: 700 }
