.listing { margin: 0; padding: 0.6rem; border-radius: var(--radius); background: var(--tint); list-style: none }
.listing li { display: flex; align-items: baseline; gap: 0.75rem; margin: 0; padding: 0.25rem 0.4rem; border-radius: 0.4rem }
.listing .marked { background: var(--warning-soft); box-shadow: inset 0 0 0 1.5px var(--warning-mark) }

.clue { display: flex; gap: 0.6rem; margin: 0; padding: 0.75rem 1rem; border: 1px solid var(--primary); border-radius: var(--radius); outline: none }
.clue :global(svg) { flex: none; margin-top: 0.2rem; color: var(--primary-text) }
.clue-text { min-width: 0; white-space: pre-line; overflow-wrap: anywhere }

.back { display: inline-flex; align-items: center; gap: 0.35rem; width: fit-content; color: var(--muted-foreground); font-size: 0.875rem; text-decoration: none }
.back:hover { color: var(--primary-text) }
