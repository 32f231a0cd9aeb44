.tying, .routes { display: grid; grid-template-columns: repeat(2, minmax(0, 1fr)); gap: 1rem; align-items: center; }

.strings { display: grid; gap: 0.3rem; }
.strings button.tile { display: flex; justify-content: start; gap: 0.4rem; align-items: center; padding: 0.5rem 0.6rem; font-size: 0.8125rem; }
.strings button::before { content: ""; width: 0.7rem; height: 0.7rem; border-radius: 50%; background: var(--string); }
.strings .muted { margin-left: auto; font-size: 0.75rem; }

.pegs { position: relative; }

.pegs button {
  position: absolute;
  width: 21%;
  height: 21%;
  min-height: 0;
  translate: -50% -50%;
  border: 1.5px dashed #80592c;
  border-radius: 50%;
  background: none;
}

.pegs button:hover { background: rgb(255 255 255 / 0.35); }
.pegs button[aria-pressed="true"] { border: 3px solid #173d3d; }

/* In a panel this narrow, a string's name would wrap beside its peg's, and the map shows the pegs anyway. */
@container (max-width: 25rem) {
  .strings .muted { display: none; }
}

/* On the smallest phones, half of the panel would cut off the name of a leg. */
@container (max-width: 20rem) {
  .routes { grid-template-columns: minmax(0, 1fr); }
}
