.travels { display: flex; flex-wrap: wrap; align-items: start; gap: 0.5rem 1rem; padding: 0.7rem 0.8rem; border: 1px solid var(--rule); border-radius: 0.7rem; background: var(--background) }
.traveler { display: flex; flex-wrap: wrap; align-items: center; gap: 0.2rem 0.6rem; width: 100% }
h3 { margin: 0; font-size: 1.1rem }
q { color: var(--muted-foreground); font-style: italic }

.names { display: grid; grid-template-columns: repeat(auto-fill, minmax(8.2rem, 1fr)); gap: 0.25rem; width: 100%; margin: 0; overflow: visible; border: 0; box-shadow: none }
.names :global([role=tab]) { justify-content: start; height: auto; min-height: 0; margin: 0; padding: 0.2rem 0.45rem; border: 1px solid transparent; border-radius: 0.4rem; background: var(--muted); box-shadow: none; color: var(--foreground); font-size: 0.85rem }
.names :global([role=tab]):hover { border-color: var(--foreground) }
.names :global([role=tab][aria-selected=true]) { border-color: var(--primary-text); background: var(--paper); color: var(--primary-text) }
.names small { color: var(--muted-foreground); font-size: 0.75rem }
.chosen-trail { display: flex; flex-wrap: wrap; align-items: start; gap: inherit; width: 100%; margin: 0; padding: 0 }
.whose { width: 100%; margin: 0; color: var(--muted-foreground); font-size: 0.85rem }
.whose strong { color: var(--foreground) }

.diary { display: grid; flex: 1 1 18rem; grid-template-columns: repeat(auto-fill, minmax(7.1rem, 1fr)); gap: 0.3rem; margin: 0; padding: 0; list-style: none }
.diary li { margin: 0 }
.diary-day { display: grid; place-content: start; gap: 0.1rem; width: 100%; height: 100%; padding: 0.3rem 0.45rem; border: 1px solid var(--rule); border-radius: 0.4rem; background: var(--paper); font-size: 0.76rem; line-height: 1.35 }
.diary-day.faulty { border-color: color-mix(in srgb, var(--fault) 50%, var(--paper)) }
.diary-day:hover { border-color: var(--foreground) }
.diary-day small { color: var(--muted-foreground); font-size: 0.7rem }
.route { font-weight: 700 }
.given { display: flex; align-items: center; gap: 0.25rem }
.given-turn { color: var(--turn) }
.given-wash { color: var(--wash) }
.fault { color: var(--fault) }
