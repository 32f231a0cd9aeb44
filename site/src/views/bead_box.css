svg { display: block; width: 2.35rem; max-width: 100%; height: 2.2rem; }

.shapes { display: grid; grid-template-columns: repeat(5, minmax(0, 1fr)); gap: 0.4rem; }

.strand { display: grid; grid-template-columns: 6.6em minmax(0, 1fr) auto; gap: 0.3rem; align-items: center; padding-block: 0.1rem; }

.beads {
  display: grid;
  grid-template-columns: repeat(5, minmax(0, 1fr));
  justify-items: center;
  background: linear-gradient(var(--string), var(--string)) center / 100% 3px no-repeat;
}

.beads button { max-width: 100%; transition: scale 0.1s; }
.beads button:hover { scale: 1.18; }
