@import "stet/look";

@palette { color: #b4530f; gray: warm }

:root {
  --font-heading: "Iowan Old Style", "Palatino Linotype", Palatino, Georgia, "Liberation Serif", serif;
  --background: light-dark(#f8f0df, #1c1714);
  --paper: light-dark(#fffcf4, #2a231e);
  --rule: light-dark(#e4d5b7, #463a30);
  --ink: #3a2a1c;

  /* Each job has one color, on its card, in a recipe and in the report. */
  --turn: light-dark(#a04a08, #f3b061);
  --wash: light-dark(#1a66a8, #86c4f5);
  --ship: light-dark(#2b7236, #8fd694);
  --fault: light-dark(#b3261e, #ff9a8f);
  --gold: #e0a018;
}
