.app { --gutter: max(1rem, (100vw - 84rem) / 2) }

.masthead {
  display: flex;
  flex-wrap: wrap;
  align-items: center;
  gap: 0 1.5rem;
  min-height: 3.5rem;
  padding-inline: var(--gutter);
  color: white;
  background: var(--forest);
}

h1 {
  margin: 0;
  display: flex;
  align-items: center;
  gap: 0.4rem;
  font-size: 1.35rem;
  color: inherit;
}

h1 img { width: 2.1rem }

main {
  display: grid;
  grid-template-columns: minmax(0, 1fr);
  gap: 1rem;
  padding: 1rem var(--gutter) 3rem;
}

.actions { display: flex; align-items: center; gap: 0.15rem; margin-inline-start: auto }
.actions > :global(button) { color: white; background: none }
.actions > :global(button:hover:enabled) { background: #fff2 }
.actions > :global(button:disabled) { opacity: 0.35 }

.screens { align-self: stretch; gap: 1.25rem; margin: 0; border: 0; box-shadow: none }

.screens :global([role="tab"]) {
  height: auto;
  min-height: 2.75rem;
  padding-inline: 0.15rem;
  border: 0;
  border-radius: 0;
  color: #fffb;
  background: none;
  box-shadow: none;
}

.screens :global([role="tab"]:is(:hover, [aria-selected="true"])) { color: white }
.screens :global([role="tab"][aria-selected="true"]) { box-shadow: inset 0 -3px var(--gold) }
.screen { padding: 0 }

.sample { margin-inline-end: 0.5rem; font-size: 0.85rem; color: #fffb }
.actions > .own { margin-inline-end: 0.6rem; box-shadow: inset 0 0 0 1px #fff6 }

@media (max-width: 50rem) {
  .masthead { column-gap: 0.25rem; padding-top: 0.4rem }
  .screens { order: 1; width: 100% }
  .sample { display: none }
}

@media (max-width: 28rem) {
  .app { --gutter: 0.6rem }
  h1 { font-size: 1.15rem }
  h1 img { display: none }
  .actions { gap: 0 }
  .actions > .own { margin: 0 }
}

@media print {
  .masthead { display: none }

  /* One person's statement must not be printed over everyone else's pay. */
  .app:has(> :global(dialog[open])) main { display: none }
}
