.screen { display: grid; grid-template-columns: minmax(0, 1fr) 26rem; align-items: start; gap: 1rem }
.card { padding: 0 }
.tools { display: flex; flex-wrap: wrap; align-items: center; gap: 0.25rem; padding: 0.7rem 1.25rem 0 }
.tools :global(input) { flex: 0 1 15rem; width: 8rem; margin-inline-end: auto }

aside { position: sticky; top: 1rem; display: grid; gap: 1rem; max-height: calc(100dvh - 2rem); overflow: auto; outline: none }
.previewing { border: 2px solid var(--gold) }

.first-step { justify-items: center; padding: 5rem 1.5rem; text-align: center }
.first-step p { max-width: 28rem }
