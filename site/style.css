@import "stet/look";

@palette { color: #b4530f; gray: warm }

:root {
  --font-heading: "Iowan Old Style", "Palatino Linotype", Palatino, Georgia, "Liberation Serif", serif;
  --parchment: light-dark(#f8f0df, #1c1714);
  --paper: light-dark(#fffcf4, #2a231e);
  --rule: light-dark(#e4d5b7, #463a30);
  --ink: #3a2a1c;
}

body { background: var(--parchment) }
