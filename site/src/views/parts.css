.face {
  flex: none;
  width: var(--face-size, 1.7rem);
  height: var(--face-size, 1.7rem);
  font-size: calc(var(--face-size, 1.7rem) * 0.39);
  color: color-mix(in oklab, var(--role) 40%, var(--foreground));
  background: color-mix(in oklab, var(--role) 26%, var(--card));
}

.rate-badge {
  display: inline-block;
  min-width: 3.4rem;
  padding: 0.1rem 0.45rem;
  border-radius: 1rem;
  font-size: 0.8rem;
  font-weight: 600;
  line-height: 1.4;
  text-align: center;
  color: var(--foreground);
  background: color-mix(in oklab, #16a673 clamp(6%, var(--rate) * 0.012% - 40%, 52%), var(--card));
}

.old-rate { color: var(--muted-foreground) }
.gain { display: inline-block; font-weight: 600; white-space: nowrap }

/* Without a gap, a minus runs into the bars of the naira sign. */
.gain.danger::first-letter { margin-inline-end: 0.12em }
.unchanged { font-weight: 400; color: var(--muted-foreground) }

.problems {
  padding: 0.7rem 1rem;
  border-radius: var(--radius);
  overflow-wrap: anywhere;
  background: var(--destructive-soft);
}

.problems strong { color: var(--destructive) }
