.controls { display: grid; grid-template-columns: 38% minmax(0, 1fr); gap: 0.75rem 1.1rem; align-items: center; }

h2 { margin: 0 0 0.4rem; font-size: 1.1rem; }
p { margin: 0.45rem 0 0; color: var(--muted-foreground); font-size: 0.75rem; }
#pad-keys { text-align: center; }

ul { display: grid; gap: 0.25rem; margin: 0; padding: 0; }
.gauge { display: grid; grid-template-columns: 0.6rem 6.5em 1fr 4em; gap: 0.35rem; align-items: center; margin: 0; font-size: 0.8125rem; white-space: nowrap; }
.gauge::before { content: ""; height: 0.6rem; border-radius: 50%; background: var(--string); }
.gauge svg { width: 100%; height: 0.55rem; border-radius: 1rem; background: var(--border); fill: var(--string); }
.slack { opacity: 0.35; }
.amount { font-variant-numeric: tabular-nums; text-align: end; }

.grip { grid-column: 1 / -1; display: flex; flex-wrap: wrap; gap: 0.6rem 1.25rem; align-items: center; white-space: nowrap; }
.force { flex: 1; display: grid; grid-template-columns: auto 1fr 2.6em; gap: 0.6rem; align-items: center; }

/* The width is the least that the slider asks for, which is over the 120 pixels that it needs. If
   there isn't that much room, "Stay down" goes to the next line. The percentage doesn't count toward
   that, and only stretches the slider to fill its column. */
.force input { width: 8rem; min-width: 100%; }

/* In a panel this narrow, the gauges' words would squeeze their bars, which need 20 pixels. */
@container (max-width: 25rem) {
  /* The map gives way to the bars if a scroll bar takes some of the room. */
  .controls { grid-template-columns: minmax(0, 38%) minmax(10.4rem, 1fr); column-gap: 0.5rem; }
  .gauge { font-size: 0.72rem; gap: 0.25rem; }
}

/* A window this narrow is an upright phone, which has no keys. */
@media (max-width: 30rem) {
  #pad-keys { display: none; }
}
