main { display: grid; grid-template-columns: minmax(0, 1fr); gap: 0.6rem; max-width: 96rem; margin: auto; padding: 0.7rem 1.1rem }
.season { display: grid; grid-template-columns: minmax(0, 1fr) 22rem; align-items: start; gap: 1rem; margin: 0; padding: 0 }
.cave-side { display: grid; grid-template-columns: minmax(0, 1fr); gap: 0.6rem }

/* The browser would scroll the page to follow what moves inside this. */
.unshrinking { overflow-anchor: none }

@media (width < 58rem) {
  main { padding: 0.6rem }
  .season { grid-template-columns: minmax(0, 1fr) }
}
