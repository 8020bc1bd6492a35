.travels { display: flex; flex-wrap: wrap; align-items: start; gap: 0.5rem 1rem; padding: 0.7rem 0.8rem; border: 1px solid var(--rule); border-radius: 0.7rem; background: var(--background) }
.traveler { display: flex; flex-wrap: wrap; align-items: center; gap: 0.2rem 0.6rem; width: 100% }
h3 { margin: 0; font-size: 1.1rem }
q { color: var(--muted-foreground); font-style: italic }

.trail-map { max-width: 100%; overflow: visible }
.place rect { fill: var(--paper); stroke: var(--rule) }
.place text { fill: var(--muted-foreground); font-size: 10px; text-anchor: middle }
.visited rect { fill: #f3d9a0; stroke: #b98b3e }
.visited text { fill: var(--ink) }
.last rect { fill: #8a420c }
.last text { fill: #fff }
.hop { fill: none; stroke: var(--primary-text); stroke-width: 2; stroke-linecap: round; stroke-dasharray: 3 4; animation: march 1.2s linear 5 }
@keyframes march { to { stroke-dashoffset: -14 } }

.diary { display: grid; flex: 1 1 18rem; grid-template-columns: repeat(auto-fill, minmax(7.8rem, 1fr)); gap: 0.3rem; margin: 0; padding: 0; list-style: none }
.diary li { margin: 0 }
.diary-day { display: grid; align-content: start; width: 100%; height: 100%; padding: 0.3rem 0.45rem; border: 1px solid var(--rule); border-radius: 0.4rem; background: var(--paper); font-size: 0.76rem; line-height: 1.35 }
.diary-day.faulty { border-color: color-mix(in srgb, var(--fault) 50%, var(--paper)) }
.diary-day:hover { border-color: var(--foreground) }
.diary-day small { color: var(--muted-foreground); font-size: 0.7rem }
.route { font-weight: 700 }
.given { display: flex; align-items: center; gap: 0.25rem }
.given-turn { color: var(--turn) }
.given-wash { color: var(--wash) }
.fault { color: var(--fault) }
