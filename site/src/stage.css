.stage { container-type: inline-size; overflow: hidden; border: 1px solid var(--rule); border-radius: 0.9rem; background: var(--paper) }

.caption { display: flex; align-items: baseline; gap: 0.8rem; margin: 0; padding: 0.35rem 0.8rem; background: #3b2e2b; color: #f7ead2 }
.caption strong { flex: none; min-width: 5.6rem; color: #ffce73; font-family: var(--font-heading); font-size: 1.05rem }
.whereabouts { margin: 0; padding: 0.2rem 0.8rem; background: #ffce73; color: var(--ink); font-size: 0.85rem }

.scrubber { display: block; width: calc(100% - 1.4rem); max-width: none; margin: 0.4rem 0.7rem -0.2rem }
.controls { display: flex; flex-wrap: wrap; align-items: center; gap: 0.5rem; padding: 0.6rem 0.7rem 0 }
.run { min-width: 9.5rem }
.taste { margin-left: auto }
.steps { display: flex }

.calendar { --wheel-size: 1.35rem; display: grid; grid-template-columns: repeat(auto-fit, minmax(2.2rem, 1fr)); gap: 3px; padding: 0.6rem 0.7rem }
.day { display: grid; justify-items: center; padding: 0.1rem 0 0.2rem; border: 1px solid var(--rule); border-radius: 0.4rem; font-size: 0.78rem; font-weight: 700; text-align: center }
.day.past, .day:hover { background: var(--background) }
.day[aria-current] { border-color: var(--primary); background: color-mix(in srgb, var(--gold) 28%, var(--paper)) }
.arrivals { display: flex; height: 0.85rem }
.arrivals :global(svg + svg) { margin-left: -0.75rem }
.arrivals:has(> :global(:nth-child(3))) { --wheel-size: 1.15rem }

@media (width < 46rem) {
  .run, .taste, .segmented, .segmented button { flex: auto }
  .calendar { --wheel-size: 1.15rem }
  .caption { min-height: 3.6rem; font-size: 0.85rem; line-height: 1.25 }
}
