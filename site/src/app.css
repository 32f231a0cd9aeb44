main { display: grid; height: 100dvh; }

.stage {
  position: relative;
  overflow: hidden;
  color: #fbf0da;
  background:
    repeating-linear-gradient(90deg, rgb(255 255 255 / 0.025) 0 2.2rem, transparent 2.2rem 4.4rem),
    radial-gradient(circle at 50% 42%, #33706a, #173d3d 75%);
}

hgroup { position: absolute; z-index: 1; top: 1.5rem; left: 1.75rem; width: 13rem; pointer-events: none; }
h1 { margin: 0; font-size: 2.3rem; line-height: 1.02; }
hgroup p { margin-top: 0.7rem; color: #cfe3dc; }
