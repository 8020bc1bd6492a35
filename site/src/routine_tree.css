.routine { flex: 1 0 8rem; min-height: 0; padding: 0.25rem; border: 0; background: none }
.command, .cursor { display: inline-flex; align-items: center; gap: 0.4rem; min-width: 6.5rem; height: 1.6rem; padding: 0 0.5rem }
.playing { background: var(--suit); color: var(--paper) }
.cursor { border: 1.5px dashed var(--primary-text); border-radius: 0.4rem; color: var(--muted-foreground); font-size: 0.82rem }
.cursor button { margin-left: 0.4rem; gap: 0.2rem; font-size: inherit }
.stray { color: var(--fault); font-weight: 400 }
.picker { display: flex; margin-right: -0.35rem }
select { width: auto; height: 1.3rem; min-height: 0; padding-block: 0; padding-left: 0.4rem; border: 0; border-radius: 0.3rem; background-color: var(--paper); color: var(--foreground); font-size: 0.82rem; font-weight: 400; line-height: 1.2; field-sizing: content }
