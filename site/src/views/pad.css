#pad {
  border-radius: 50%;
  box-shadow: 0 3px 10px rgb(50 25 0 / 0.3);
  cursor: pointer;
  touch-action: none;
  user-select: none;
  -webkit-user-select: none;
  -webkit-tap-highlight-color: transparent;
}

svg { display: block; width: 100%; height: auto; }

.plate { fill: #e6c48e; stroke: #c23b2c; stroke-width: 12; }
.groove { fill: none; stroke: #d5ae73; stroke-width: 1.5; }
.engraving { fill: none; stroke: #bd8f52; stroke-linecap: round; }
.peg { fill: #80592c; }
.knot { fill: var(--string); stroke: #fffaf0; stroke-width: 2.5; }
.thumb { fill: rgb(23 61 61 / 0.35); stroke: #173d3d; stroke-width: 3; }
