main { display: grid; grid-template-columns: minmax(0, 1fr); gap: 0.6rem; max-width: 96rem; margin: auto; padding: 0.7rem 1.1rem }
.season { display: grid; grid-template-columns: minmax(0, 1fr) 22rem; align-items: start; gap: 1rem; margin: 0; padding: 0 }
.cave-side { display: grid; grid-template-columns: minmax(0, 1fr); gap: 0.6rem }

/* In a narrow window the routine goes under the cave. stillness.stet learns of that from --columns. */
@media (width < 58rem) {
  :global(:root) { --columns: 1 }
  main { padding: 0.6rem }
  .season { grid-template-columns: minmax(0, 1fr) }
  .season > :global(.editor) { position: static; min-height: 90dvh }
}
