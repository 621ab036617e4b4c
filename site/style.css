@import "stet/look";

@palette { color: #1f6470; gray: warm }

/* Each view's own styles are next to it, in src/views. These are the ones that they share. */
:root {
  --font-heading: "Iowan Old Style", "Palatino Linotype", Palatino, Georgia, "Liberation Serif", serif;
  --radius: 6px;
  --desk: light-dark(#f3efe4, #14191a);
  --paper: light-dark(#fdfbf4, #1c2325);
  --ink: light-dark(#2b2f2c, #e4e1d5);
  --soft-ink: light-dark(#63655c, #a6a99f);
  --rule: light-dark(#d9d3c1, #394245);
  --soil: light-dark(#f0e6cd, #322f26);
  --water: light-dark(#2b76a3, #6db6e0);
  --pond: light-dark(#0b7f78, #4fd1c2);
  --dry: light-dark(#96650a, #e6b450);
  --highlighter: light-dark(#f7dc5c, #8a7420);
  --good: light-dark(#33702c, #8fce7c);
  --bad: light-dark(#ad3423, #f59382);
}

body { background: var(--desk); color: var(--ink) }
h1, h2, h3 { font-family: var(--font-heading); font-weight: 500; letter-spacing: 0 }

/* Each of a site's three orders has a color, on its card and in both drawings. */
.slot-0 { --plant: light-dark(#44731f, #a3d06e) }
.slot-1 { --plant: light-dark(#b04f1c, #f2a06b) }
.slot-2 { --plant: light-dark(#7a4699, #cba3ea) }

.species-name { color: var(--plant); font-family: var(--font-heading); font-style: italic }

.eyebrow {
  color: var(--soft-ink);
  font-size: 0.68rem;
  letter-spacing: 0.09em;
  text-transform: uppercase;
}

.panel { background: var(--paper); border: 1px solid var(--rule); border-radius: var(--radius) }

.drawing {
  --lettering: 11px;
  display: block;
  width: 100%;
  fill: none;
  stroke-linecap: round;
  stroke-linejoin: round;
  user-select: none;
}

.drawing:focus:not(:focus-visible) { outline: none }
:where(.drawing) text { fill: var(--soft-ink); font-size: var(--lettering) }

/* A rim of paper keeps words readable where they cross lines. */
.rimmed { paint-order: stroke; stroke: var(--paper); stroke-width: 3px }
