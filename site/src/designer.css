/* It hangs from the top, so that the fields stay put as the calendars grow. */
.designer[open] { display: flex; width: min(62rem, 96vw); max-width: none; max-height: 94dvh; margin-top: 3dvh; padding: 0; background: var(--paper) }
form { display: flex; flex: 1; flex-direction: column; gap: 0; min-width: 0; max-width: none }
.fields { display: grid; grid-template-columns: repeat(2, minmax(0, 1fr)); grid-auto-rows: max-content; gap: 0.8rem 1.5rem; overflow-y: auto; padding: 1.2rem }
h2 { grid-column: 1 / -1; margin: 0; font-size: 1.35rem }
.part { display: grid; grid-template-columns: minmax(0, 1fr); align-content: start; gap: 0.8rem }

footer { display: flex; flex-wrap: wrap; align-items: center; justify-content: end; gap: 0.5rem; margin: 0; padding: 0.7rem 1.2rem; border-top: 1px solid var(--rule) }
footer p { flex: 1 1 20rem; margin: 0; padding-block: 0.35rem }

/* Its size is fixed, so that the buttons under it stay put as the cave grows. */
.preview { overflow: hidden; border-radius: 0.7rem }
.preview :global(.picture) { width: 100%; aspect-ratio: 2.1; max-height: none; margin: 0 }
.length { width: 6rem }
.tiers { display: grid; grid-template-columns: repeat(3, minmax(0, 1fr)); gap: 0.5rem; outline: none }
.tiers .row { grid-column: 1 / -1 }

.cheeses { --wheel-size: 1.6rem; display: flex; flex-flow: row wrap; gap: 0.3rem; margin: 0; padding: 0; border: 0 }
.delivery { --wheel-size: 1.6rem; --gap: 0.4rem; display: grid; gap: 0.2rem }
.dates { display: grid; grid-template-columns: repeat(10, minmax(0, 1fr)); gap: 3px }

/* A tile is its checkbox, which lies unseen over all of it. */
.tile { position: relative; display: flex; align-items: center; justify-content: center; gap: 0.3rem; height: 2rem; border: 1px solid var(--rule); border-radius: 0.4rem; font-size: 0.85rem }
.cheeses .tile { padding: 0 0.5rem }
.dates .tile { padding-top: 0.4rem }
.tick { position: absolute; top: 1px; right: 1px; width: 0.7rem; height: 0.7rem; stroke-width: 4; pointer-events: none }
.tile input { position: absolute; inset: 0; width: 100%; height: 100%; margin: 0; opacity: 0; cursor: pointer }
.tile:hover { border-color: var(--primary) }
.tile:has(:checked) { border-color: var(--primary); background: var(--primary); color: var(--primary-foreground) }
.tile:has(:focus-visible) { outline: 2px solid var(--foreground); outline-offset: 1px }

@media (width < 46rem) {
  .fields { grid-template-columns: minmax(0, 1fr); padding: 0.8rem }
  footer { padding-inline: 0.8rem }
}
