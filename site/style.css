@import "stet/look";

@palette { color: #b4530f; gray: warm }

:root {
  --font-heading: "Iowan Old Style", "Palatino Linotype", Palatino, Georgia, "Liberation Serif", serif;
  --background: light-dark(#f8f0df, #1c1714);
  --paper: light-dark(#fffcf4, #2a231e);
  --rule: light-dark(#e4d5b7, #463a30);
  --muted: light-dark(#f3e9d3, #372e27);
  --secondary: var(--muted);
  --accent: var(--muted);
  --card: var(--paper);
  --popover: var(--paper);
  --ink: #3a2a1c;

  /* Each job has one color, on its card, in a recipe and in the report. */
  --turn: light-dark(#a04a08, #f3b061);
  --wash: light-dark(#1a66a8, #86c4f5);
  --ship: light-dark(#2b7236, #8fd694);
  --fault: light-dark(#b3261e, #ff9a8f);
  --gold: #e0a018;
}

/* A command card, in the tray or in the routine. */
.command {
  border: 1px solid color-mix(in srgb, var(--suit) 45%, var(--paper));
  border-radius: 0.4rem;
  background: color-mix(in srgb, var(--suit) 11%, var(--paper));
  color: var(--suit);
  font-weight: 700;
}
.suit-drive { --suit: light-dark(#146b64, #78d6cb) }
.suit-carry { --suit: light-dark(#6b5300, #e8d070) }
.suit-turn { --suit: var(--turn) }
.suit-wash { --suit: var(--wash) }
.suit-inspect { --suit: light-dark(#7a3d8f, #dcaaee) }

h2, h3 { font-family: var(--font-heading); letter-spacing: 0 }

/* Blocks are always open, so a bar beside their cards takes the place of the tree's arrows. */
.routine .tree-arrow { display: none }
.routine .tree-row {
  min-width: max-content;
  padding-inline-start: calc(0.5rem + var(--depth) * 1.25rem);
  background-image: repeating-linear-gradient(90deg, #a56cb866 0 0.35rem, #0000 0 1.25rem);
  background-position: 0.6rem 0;
  background-size: calc(var(--depth) * 1.25rem) 100%;
  background-repeat: no-repeat;
  cursor: grab;
}
.routine .tree-row[aria-selected=true]:not(:hover) { background-color: #0000 }

@media (prefers-reduced-motion: reduce) {
  svg, svg * { animation: none !important; transition: none !important }
}
