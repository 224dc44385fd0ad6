.months { display: grid; gap: 0.75rem }
fieldset { display: flex; flex-flow: row wrap; gap: 0.4rem 1.1rem; margin: 0.4rem 0 0; padding: 0; border: 0 }
