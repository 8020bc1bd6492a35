.report[open] { display: flex; flex-direction: column; gap: 0; width: min(62rem, 96vw); max-width: none; max-height: 94dvh; padding: 0; background: var(--paper) }
.findings { display: grid; grid-template-columns: minmax(0, 1fr); grid-auto-rows: max-content; gap: 0.8rem; overflow-y: auto; padding: 1.2rem; outline: none }
.choices { display: flex; justify-content: end; gap: 0.5rem; margin: 0; padding: 0.7rem 1.2rem; border-top: 1px solid var(--rule) }

.inquest { display: grid; grid-template-columns: minmax(0, 1fr); gap: 0.6rem; margin: 0; padding: 0 }
.inquest > :global(*) { margin: 0 }

.summary { display: flex; flex-wrap: wrap; align-items: center; gap: 0.8rem 1.2rem }
.verdict { display: grid; flex: 1 1 12rem; gap: 0.35rem }
.verdict > * { margin: 0 }
.occasion { color: var(--primary-text); font-weight: 700; overflow-wrap: anywhere }
h2 { font-size: 1.6rem; line-height: 1.15 }
.grades { display: flex; flex-wrap: wrap; gap: 0.3rem }

.goals { display: grid; gap: 0.3rem; margin: 0; padding: 0; color: var(--muted-foreground) }
.goals li { display: flex; align-items: center; gap: 0.5rem; margin: 0 }
.goals :global(svg) { display: block; width: 1.5rem; height: auto }
.met { color: var(--foreground) }
.met :global(svg) { color: var(--gold); animation: pop 0.4s backwards }
.met:nth-child(2) :global(svg) { animation-delay: 0.2s }
.met:nth-child(3) :global(svg) { animation-delay: 0.4s }
@keyframes pop { from { scale: 0 } 70% { scale: 1.4 } }

.score-wheel { width: 7rem }
.board { fill: #6d4726 }
.paste { fill: none; stroke: #f6d372; stroke-width: 26 }
.crust { fill: none; stroke: #d49c38; stroke-width: 5 }
.sticker { fill: #fffaf0; stroke: #c2452f; stroke-width: 2 }
.average { fill: var(--ink); font: 700 26px var(--font-heading); text-anchor: middle }
