.app { --gutter: max(1rem, (100vw - 84rem) / 2) }

.masthead {
  display: flex;
  flex-wrap: wrap;
  align-items: center;
  gap: 0 1.5rem;
  min-height: 3.5rem;
  padding-inline: var(--gutter);
  color: white;
  background: var(--forest);
}

h1 { margin: 0; display: flex; align-items: center; gap: 0.4rem; font-size: 1.35rem; color: inherit }
h1 img { width: 2.1rem }
main { display: grid; grid-template-columns: minmax(0, 1fr); gap: 1rem; padding: 1rem var(--gutter) 3rem }

.actions { display: flex; align-items: center; gap: 0.15rem; margin-inline-start: auto }
.actions > :global(button) { color: white; background: none }
.actions > :global(button:hover:enabled) { background: #fff2 }
.actions > :global(button:disabled) { opacity: 0.35 }
