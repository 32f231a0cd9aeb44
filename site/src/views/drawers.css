.drawer { display: grid; grid-template-columns: minmax(0, 1fr); gap: 0.65rem; margin: 0; padding: 0; }
.drawer :global(p) { margin: 0; }

footer { --gap: 0.2rem; margin-top: auto; padding-top: 0.5rem; border-top: 1px solid var(--border); }

/* On the smallest phones, the four names may not fit with gaps between them. */
@container (max-width: 20rem) {
  .names { gap: 0; justify-content: space-between; }
}
