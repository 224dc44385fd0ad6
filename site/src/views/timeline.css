.timeline {
  container-type: inline-size;
  padding: 0.75rem 1.25rem 0.6rem;
  border-bottom: 1px solid var(--border);
}

.caption {
  display: flex;
  flex-wrap: wrap;
  align-items: center;
  justify-content: space-between;
  gap: 0.4rem 1rem;
}

.caption label { display: flex; align-items: center; gap: 0.6rem; white-space: nowrap }
.caption input { width: auto }

.key {
  display: flex;
  flex-wrap: wrap;
  gap: 0 0.9rem;
  margin: 0;
  font-size: 0.78rem;
  color: var(--muted-foreground);
}

.key span::before {
  content: "";
  display: inline-block;
  width: 0.55rem;
  height: 0.55rem;
  margin-inline-end: 0.35rem;
  border-radius: 2px;
  background: var(--bar);
}

.key .moved::before { border-radius: 50% }

.all { --bar: color-mix(in oklab, #16a673 42%, var(--card)) }
.branch { --bar: var(--primary-text) }
.moved { --bar: var(--gold) }

.chart { position: relative; margin-top: 0.7rem; border-radius: 4px }
.chart:has(:focus-visible) { outline: 2px solid var(--ring); outline-offset: 3px }

ol {
  display: grid;
  grid-template-columns: repeat(var(--days), minmax(0, 1fr));
  margin: 0;
  padding: 0;
  list-style: none;
}

li { position: relative; margin: 0; text-align: center }

.bars {
  position: relative;
  display: block;
  height: 2.7rem;
  margin-inline: 8%;
  border-bottom: 1px solid var(--border);
}

.bars span {
  position: absolute;
  inset: auto 0 0;
  border-radius: 3px 3px 0 0;
  background: var(--bar);
  transition: height 0.25s;
}

li:not(.later) .bars { filter: saturate(0.15); opacity: 0.7 }

.date {
  display: block;
  width: 1.45rem;
  margin: 0.25rem calc(50% - 0.725rem) 0;
  border-radius: 1rem;
  font-size: 0.72rem;
  line-height: 1.45rem;
  color: var(--muted-foreground);
}

.chosen .date { font-weight: 700; color: var(--primary-foreground); background: var(--primary) }

.chosen::before {
  content: "";
  position: absolute;
  inset: -0.3rem auto 1.7rem -1px;
  border-left: 2px solid var(--primary);
}

.has-transfer::after {
  content: "";
  position: absolute;
  top: 2.35rem;
  left: calc(50% - 0.33rem);
  width: 0.66rem;
  height: 0.66rem;
  border-radius: 50%;
  background: var(--gold);
  box-shadow: 0 0 0 2px var(--card);
}

/* The slider lies unseen over the chart. Its thumb is one day wide, so each stop is over a bar. */
.chart input {
  position: absolute;
  inset: 0;
  width: 100%;
  height: 100%;
  margin: 0;
  padding: 0;
  appearance: none;
  opacity: 0;
  cursor: ew-resize;
}

.chart input::-webkit-slider-thumb {
  appearance: none;
  width: calc(100cqw / var(--days));
  height: 4.5rem;
  border: 0;
}

.chart input::-moz-range-thumb { width: calc(100cqw / var(--days)); height: 4.5rem; border: 0 }

@container (max-width: 36rem) {
  li:not(.chosen, :nth-child(5n)) .date, .chosen + li .date, li:has(+ .chosen) .date {
    visibility: hidden;
  }
}
