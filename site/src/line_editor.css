section { --gap: 0.75rem; --reach: 0.8rem; margin-top: 0.75rem }
hgroup p { color: var(--muted-foreground); font-size: 0.9rem }
input.line { width: 100% }

.edited-line { display: grid; flex: 1; grid-template-columns: auto minmax(0, 1fr) auto; gap: 0.4rem 0.6rem; align-items: center; min-width: 0; padding-block: 0.3rem }
.decoy { display: grid; grid-template-columns: minmax(0, 1fr) auto; gap: 0.6rem; align-items: center }

.marks { display: flex; grid-column: 2 / -1; flex-wrap: wrap; align-items: center; gap: 0.4rem }
.marks .alert { flex-basis: 100%; margin: 0 }
.block-buttons { display: flex; flex-wrap: wrap; justify-content: end; gap: 0.25rem; margin-inline-start: auto }
.constraints { display: flex; flex-wrap: wrap; align-items: center; gap: 0.25rem }
.constraints small { margin-inline-end: 0.3rem }
.toggle { position: relative; display: flex; align-items: center; justify-content: center; width: 1.75rem; height: 1.75rem; gap: 0; border: 1px solid var(--border); border-radius: 50%; color: var(--muted-foreground); font-size: 0.8rem }
.toggle input { position: absolute; inset: 0; width: 100%; height: 100%; margin: 0; opacity: 0; cursor: pointer }
.toggle:hover { border-color: var(--primary) }
.toggle:has(:checked) { border-color: var(--primary); background: var(--primary); color: var(--primary-foreground) }
.toggle:has(:focus-visible) { outline: 2px solid var(--ring); outline-offset: 2px }
.toggle.below { border-color: var(--destructive-fill); background: var(--destructive-fill); color: var(--destructive-foreground) }
