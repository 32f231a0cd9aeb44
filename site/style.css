@import "stet/look";

@palette { color: #b5372a; gray: warm }
:root {
  --font-heading: "Iowan Old Style", "Palatino Linotype", Georgia, serif;
  --paper: #faf3e4;
  --tray: #efe3cb;
}

@media (prefers-color-scheme: dark) {
  :root { --paper: #211b16; --tray: #352c24; }
}

h2 { font-family: var(--font-heading); }

/* Each string has its own color, wherever it's shown. */
.string-left_fore { --string: #f2b705; }
.string-right_fore { --string: #f0483c; }
.string-left_hind { --string: #2fbf71; }
.string-right_hind { --string: #3d9bff; }
.string-neck { --string: #a86bff; }
.string-tail { --string: #ff6fb5; }
