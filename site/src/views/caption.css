.caption { position: absolute; bottom: 1.25rem; left: 1.25rem; max-width: calc(100% - 5.5rem); pointer-events: none; }

/* It looks like a paper tag that's lying on the table. */
p {
  display: grid;
  margin: 0;
  padding: 0.4em 0.75em;
  border-radius: 0.3em;
  rotate: -3deg;
  color: #3d1d0a;
  background: #fbf0da;
  box-shadow: 0 2px 8px rgb(40 20 5 / 0.45);
  font-size: clamp(0.95rem, 1.7vw, 1.5rem);
}

strong { font-family: var(--font-heading); line-height: 1.2; }
small { color: #6f3a18; font-size: 0.75rem; }

@media (prefers-reduced-motion: no-preference) {
  p { animation: land 0.25s ease-out; }
}

@keyframes land {
  from { opacity: 0; scale: 1.3; }
}
