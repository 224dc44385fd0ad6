.rates { display: grid; grid-template-columns: minmax(0, 1fr) 26rem; align-items: start; gap: 1rem }

.tiers { display: grid; grid-template-columns: minmax(0, 1fr); gap: 0.5rem }

.tier {
  display: grid;
  grid-template-columns: minmax(0, 1fr) 6.5rem 2rem;
  align-items: center;
  gap: 0.5rem;
}

.tier input { min-width: 0; text-align: end }

.staircase { display: flex; align-items: end; gap: 0.4rem; overflow-x: auto }
.staircase li { flex: 1 0 3.9rem }

.faces {
  --face-size: 2.1rem;
  display: flex;
  flex-wrap: wrap-reverse;
  justify-content: center;
  gap: 0.2rem;
  padding: 0.4rem 0.2rem;
}

.faces > span { display: flex }

/* A step's height follows its rate. */
.step {
  display: flex;
  flex-direction: column;
  min-height: calc(var(--rate) * 0.003rem);
  padding: 0.7rem 0.2rem;
  border-radius: var(--radius) var(--radius) 0 0;
  text-align: center;
  background: color-mix(in oklab, #16a673 clamp(10%, var(--rate) * 0.012% - 36%, 52%), var(--card));
  transition: min-height 0.3s;
}

.step strong { font-size: clamp(1rem, 2.2vw, 1.5rem) }
.step small { margin-top: auto; font-size: 0.9em; white-space: nowrap }

@media (max-width: 60rem) {
  .rates { grid-template-columns: minmax(0, 1fr) }
}

@media (max-width: 36rem) {
  .staircase { gap: 0.2rem; font-size: 0.8rem }
  .staircase li { flex-basis: 3.4rem }
  .faces { --face-size: 1.55rem; gap: 0.1rem; padding-inline: 0 }
  .step { min-height: calc(var(--rate) * 0.002rem) }
}
