main { display: grid; grid-template-columns: minmax(0, 1fr) min(31rem, 55%); height: 100dvh; }

/* On a phone that's on its side, the window is wide but this isn't, so what's in it goes by this. */
aside {
  container-type: inline-size;
  display: flex;
  flex-direction: column;
  gap: 0.75rem;
  padding: 1.1rem 1.5rem 0.6rem;
  overflow-y: auto;
  background: var(--paper);
}

aside > :global(*) { flex: none; }

.stage {
  position: relative;
  display: grid;
  grid-template: auto minmax(0, 1fr) / minmax(0, 1fr);
  overflow: hidden;
  color: #fbf0da;
  background:
    repeating-linear-gradient(90deg, rgb(255 255 255 / 0.025) 0 2.2rem, transparent 2.2rem 4.4rem),
    radial-gradient(circle at 50% 42%, #33706a, #173d3d 75%);
}

hgroup { margin: 0; padding: 1.1rem 0.5rem 0; text-align: center; }
h1 { margin: 0; font-size: 2.4rem; line-height: 1.1; }
hgroup p { max-width: none; margin: 0.2rem 0 0; color: #cfe3dc; font-size: 1rem; }

.corner { position: absolute; right: 0.75rem; bottom: 0.75rem; display: grid; gap: 0.4rem; }
.corner button { border: 0; border-radius: 50%; color: inherit; background: rgb(40 20 5 / 0.55); }
.corner button:hover { background: rgb(40 20 5 / 0.8); }

/* In a window this narrow, the panel is down to about 26rem, and its controls need the margins' room. */
@media (max-width: 48rem) {
  aside { padding-inline: 1rem; }
}

/* On a phone, the toy stays in sight while the controls scroll beneath it. */
@media (max-aspect-ratio: 1/1) {
  main { grid-template: 50% minmax(0, 1fr) / minmax(0, 1fr); }
  aside { padding: 1rem max(1rem, 50% - 16rem); }
}

/* On a phone, either way round, a full-size title would wrap or take height that the toy needs. */
@media (max-width: 40rem), (max-height: 32rem) {
  hgroup { padding-top: 0.6rem; }
  h1 { font-size: 1.45rem; }
  hgroup p { font-size: 0.8125rem; }
}
