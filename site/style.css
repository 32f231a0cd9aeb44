@import "stet/look";

@palette { color: #b5372a; gray: warm }
:root {
  --font-heading: "Iowan Old Style", "Palatino Linotype", Georgia, serif;
  --paper: #faf3e4;
  --tray: #efe3cb;
}

@media (prefers-color-scheme: dark) {
  :root { --paper: #211b16; --tray: #352c24; }
}

h2 { font-family: var(--font-heading); }

/* Each string has its own color, wherever it's shown. */
.string-left_fore { --string: #f2b705; }
.string-right_fore { --string: #f0483c; }
.string-left_hind { --string: #2fbf71; }
.string-right_hind { --string: #3d9bff; }
.string-neck { --string: #a86bff; }
.string-tail { --string: #ff6fb5; }

/* A button that's a picture with a caption. */
button.tile {
  display: grid;
  justify-items: center;
  align-content: start;
  padding: 0.35rem 0.15rem;
  border-radius: 0.6rem;
  background: var(--tray);
  font-size: 0.78rem;
  line-height: 1.25;
  text-align: center;
}

button.tile:hover { box-shadow: inset 0 0 0 2px #c9a56d; }
button.tile[aria-pressed="true"] { box-shadow: inset 0 0 0 2px var(--primary); }

/* A trick's name shows just as it was typed, and wraps even if it's all one word. */
.trick-name { white-space: pre-wrap; overflow-wrap: anywhere; }
