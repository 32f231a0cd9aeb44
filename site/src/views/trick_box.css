/* Record stays in sight above a long shelf. */
.bar {
  position: sticky;
  top: -1.15rem;
  z-index: 1;
  display: grid;
  grid-template-columns: auto minmax(0, 1fr);
  gap: 0.75rem;
  align-items: center;
  padding-block: 0.3rem;
  background: var(--paper);
  outline: none;
}

.shelf { display: grid; grid-template-columns: repeat(2, minmax(0, 1fr)); gap: 0.5rem; margin: 0; padding: 0; list-style: none; outline: none; }
li { display: grid; grid-template: 1fr auto / minmax(0, 1fr); margin: 0; border-radius: 0.6rem; background: var(--tray); }
li button { scroll-margin-top: 3.5rem; }

.trick-picture { display: block; width: 100%; height: 100%; }
.tile .trick-picture { height: 7.5rem; }
.waiting { opacity: 0.45; }
ellipse { fill: #79a851; }
.trick-name { font-size: 0.875rem; }

.actions { display: grid; grid-template-columns: auto auto; gap: 0.15rem; margin: 0; padding: 0.25rem; }
.actions button { justify-self: stretch; padding-inline: 0.3rem; }
.actions input, .actions small { grid-column: 1 / -1; width: 100%; min-width: 0; }

/* In a panel this narrow, two buttons side by side would be cut off at the edge of their tile. */
@container (max-width: 22rem) {
  .actions { grid-template-columns: minmax(0, 1fr); }
}

.deleted { display: flex; gap: 0.5rem; justify-content: space-between; align-items: center; }
.deleted button { flex: none; }
