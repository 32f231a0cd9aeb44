/* It's a paper tag, like the caption, and it lies over the picture so that the base never moves. */
.take {
  position: absolute;
  top: 6.5rem;
  right: 1.25rem;
  display: grid;
  gap: 0.4rem;
  width: 7.5rem;
  padding: 0.5rem;
  border-radius: 0.4rem;
  color: #3d1d0a;
  background: #fbf0da;
  box-shadow: 0 2px 8px rgb(40 20 5 / 0.45);
  text-align: center;
}

small { display: block; color: #6f3a18; font-size: 0.75rem; white-space: nowrap; }
strong { font-size: 1.4rem; font-variant-numeric: tabular-nums; line-height: 1.2; }
.rolling small::before { content: ""; display: inline-block; width: 0.7em; height: 0.7em; margin-right: 0.35em; border-radius: 50%; background: #c23b2c; }

/* On a small screen it would hide the dog's head, so it covers the title instead. */
@media (max-width: 64rem), (max-height: 32rem) {
  .take { inset: 0.4rem 0.4rem auto; display: flex; justify-content: space-between; align-items: center; width: auto; padding: 0.4rem 0.75rem; text-align: start; }
  strong { font-size: 1.1rem; }
}
