.masthead { display: flex; flex-wrap: wrap; align-items: center; gap: 0.5rem 1rem }
h1 { display: flex; flex: 1; align-items: center; gap: 0.5rem; margin: 0; font-size: 1.45rem; white-space: nowrap }

.seasons { display: flex; gap: 0.25rem; border: 0; box-shadow: none }
.seasons :global([role=tab]) {
  display: grid;
  gap: 1px;
  place-content: center;
  justify-items: center;
  width: 3rem;
  height: 2.6rem;
  margin: 0;
  padding: 0;
  border: 1px solid var(--rule);
  border-radius: 0.5rem;
  box-shadow: none;
}
.seasons :global([aria-selected=true]) { border: 2px solid var(--primary); background: var(--paper) }
.seasons :global([role=tab]):has(.cave-name) { width: 4.8rem }
.season-number, .cave-name { font: 700 1.05rem/1 var(--font-heading); white-space: nowrap }

/* The open tab is let off the theme's colors, so it has to ask for them. */
@media (forced-colors: active) {
  .seasons :global([aria-selected=true]) { background: Highlight; color: HighlightText }
}

@media (width < 46rem) {
  h1 { font-size: 1.2rem }
  .seasons { order: 1; flex-wrap: wrap; width: 100% }
  .seasons :global([role=tab]) { flex: 1; width: auto; min-width: 0 }

  /* The eight seasons fill one row, and the other caves share the next. */
  .seasons :global([role=tab]):has(.season-number) { flex-basis: calc(12.5% - 0.25rem) }
  .seasons :global([role=tab]):has(.cave-name) { display: flex; flex-basis: 40%; align-items: center; gap: 0.5rem; height: 2.2rem }
}
