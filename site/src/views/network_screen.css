.screen {
  display: grid;
  grid-template-columns: minmax(0, 1fr) 26rem;
  align-items: start;
  gap: 1rem;
}

.card { padding: 0 }

.tools {
  display: flex;
  flex-wrap: wrap;
  align-items: center;
  gap: 0.25rem;
  padding: 0.7rem 1.25rem 0;
}

.tools :global(input) { flex: 1 1 6rem; width: 6rem; max-width: 15rem; margin-inline-end: auto }

aside {
  position: sticky;
  top: 1rem;
  display: grid;
  gap: 1rem;
  max-height: calc(100dvh - 2rem);
  overflow: auto;
  outline: none;
}

.previewing { border: 2px solid var(--gold) }

.first-step { justify-items: center; padding: 5rem 1.5rem; text-align: center }
.first-step p { max-width: 28rem }

.hint { display: none; width: 100% }

/* With no room at the side, the preview and the selected person rise from the bottom. */
@media (max-width: 60rem) {
  .screen { grid-template-columns: minmax(0, 1fr) }
  .screen:has(.sheet) { padding-bottom: 42dvh }
  .hint { display: block }
  aside { position: static; max-height: none }

  aside.sheet {
    position: fixed;
    inset: auto 0 0;
    z-index: 5;
    gap: 0;
    max-height: 46dvh;
    border-radius: 1rem 1rem 0 0;
    background: var(--card);
    box-shadow: 0 -6px 30px #0004;
  }
}

@media (max-width: 36rem) {
  .tools { padding-inline: 0.75rem }
  .tools :global(input) { flex-basis: 100%; max-width: none }
  .tools button { padding-inline: 0.35rem; font-size: 0.8rem }
  .tools button :global(svg) { display: none }
}
