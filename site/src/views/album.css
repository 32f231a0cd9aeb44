/* The hint keeps its room, so that the cards don't move when it changes, and it stays in sight. */
.hint { position: sticky; top: -1.15rem; min-height: 2lh; background: var(--paper); box-shadow: 0 0 0 0.3rem var(--paper); }

.album { display: grid; grid-template-columns: repeat(4, minmax(0, 1fr)); gap: 0.4rem; }

svg { width: 100%; height: auto; overflow: visible; }
ellipse { fill: rgb(128 89 44 / 0.15); }
.found { font-weight: 600; }
.found ellipse { fill: #79a851; }

/* The stroke bridges the open joints, so that a hanging head stays on. */
.silhouette { fill: #b39a76; stroke: #b39a76; stroke-width: 2.5; stroke-linejoin: round; }

/* In a panel this narrow, the longer hints take three lines. */
@container (max-width: 25rem) {
  .hint { min-height: 3lh; }
}
