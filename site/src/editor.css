/* The routine takes the room that's left, whatever its length, so no edit resizes the panel. If too
   little is left, the panel outgrows the window, and the page scrolls. In a narrow window, app.css
   places it. */
.editor {
  position: sticky;
  top: 0.7rem;
  display: flex;
  flex-direction: column;
  min-height: calc(100dvh - 4.7rem);
  overflow: clip;
  border: 1px solid var(--rule);
  border-radius: 0.9rem;
  background: var(--paper);
  outline: none;
}
header { display: flex; align-items: center; min-height: 2.8rem; padding: 0 0.3rem 0 0.8rem }
h2 { margin: 0; font-size: 1.2rem }
.tally { flex: 1; margin: 0 0 0 0.6rem; color: var(--muted-foreground); font-size: 0.85rem }

.practice { display: flex; flex-wrap: wrap; align-items: center; gap: 0.35rem 0.7rem; padding: 0.45rem 0.7rem; background: color-mix(in srgb, var(--gold) 24%, var(--paper)) }
.practice p { flex: 1 1 16rem; margin: 0; font-size: 0.85rem; line-height: 1.35 }
.practice button { border: 1px solid var(--gold); background: var(--paper) }

.tray { display: flex; flex-wrap: wrap; gap: 0.35rem; padding: 0 0.7rem 0.7rem; border-bottom: 1px solid var(--rule) }
.tray button { flex: 1 0 22%; gap: 0.3rem; min-width: fit-content; padding: 0 0.45rem; border-bottom-width: 3px }
.tray button:hover { border-color: var(--suit) }
.tray .suit-inspect { flex-basis: 28% }
.tray.one-tier .suit-drive { flex-basis: 45% }

.dawn { display: flex; align-items: center; justify-content: start; gap: 0.4rem; padding: 0.35rem 0.8rem; border-radius: 0; background: var(--muted); color: var(--primary-text); font-weight: 700 }
.advice { margin: 0; padding: 0.4rem 0.8rem; border-top: 1px solid var(--rule); color: var(--muted-foreground); font-size: 0.75rem }

/* A panel that's taller than the window would keep its routine out of sight while it stuck. */
@media (height < 32rem) {
  .editor { position: static }
}
