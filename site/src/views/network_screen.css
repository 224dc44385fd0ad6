.screen { display: grid; grid-template-columns: minmax(0, 1fr) 26rem; align-items: start; gap: 1rem }
.screen > .card { padding: 0 }

aside.card { position: sticky; top: 1rem; max-height: calc(100dvh - 2rem); overflow: auto }
aside.previewing { border-color: var(--gold); box-shadow: 0 0 0 1px var(--gold) }
