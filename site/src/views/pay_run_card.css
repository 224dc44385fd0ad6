.pay-run { margin-bottom: 1rem }
hgroup { flex: 1 1 18rem; min-width: 0 }

@media screen {
  .payments { max-height: 19rem }

  /* As on a statement, a sum takes the room that it needs, and a name wraps in what's left. */
  .payments :global(table) { table-layout: auto; min-width: 0 !important }
  .payments :global(td:first-child) { min-width: 8rem; white-space: normal; overflow-wrap: anywhere }
}

.row-link { white-space: normal; text-align: start; font-weight: 600 }
