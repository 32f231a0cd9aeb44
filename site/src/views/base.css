path { stroke-linecap: round; stroke-linejoin: round; }

.shadow { fill: rgb(20 12 0 / 0.25); }
.inside { fill: #2a1710; }
.wall { fill: #c23b2c; fill-rule: evenodd; }
.trim { fill: #e9c78f; }
.spots { stroke: #c23b2c; stroke-width: 3.2; }
.lid { fill: #f6deb2; }
.lawn { fill: #79a851; }

.plate { fill: #c99f66; }
.plate-edge { fill: #80592c; }
.spring { fill: none; stroke: #8b9096; stroke-width: 1.1; }
.string { fill: none; stroke: var(--string); stroke-width: 1; }
.knot { stroke: var(--string); stroke-width: 3.6; }
