.workbench { display: grid; grid-template-columns: minmax(0, 5fr) minmax(0, 7fr); gap: 2rem; align-items: start }
section { display: grid; gap: 0.75rem; min-width: 0 }
section > header { display: flex; align-items: baseline; justify-content: space-between; gap: 1rem }
section > header p { color: var(--muted-foreground); font-size: 0.875rem }
section > *, [role=status] p { margin-block: 0 }
[role=status]:empty { display: none }

.pile, .removed { display: grid; gap: 0.5rem; margin: 0; padding: 0; list-style: none }
.tile, .placed, .removed li { display: flex; align-items: center; gap: 0.5rem; min-height: 2.75rem; border-radius: var(--radius) }
.line { flex: 1; text-align: start }

.tile { width: 100%; padding: 0.4rem 0.85rem; border: 1px solid var(--border); border-bottom-width: 3px; background: var(--card) }
.tile :global(svg) { flex: none; color: var(--primary-text) }
.tile:hover { border-color: var(--primary) }
.tile[aria-disabled=true] { border: 1px dashed var(--border); background: none; color: var(--muted-foreground) }
.badges { display: contents }
.removed li { padding: 0.4rem 0.85rem; color: var(--muted-foreground) }

.sheet { padding: 0.6rem; border-radius: calc(var(--radius) + 0.3rem); background: var(--tint) }
.sheet :global(ul) { gap: 0.4rem }
.sheet :global(li) { padding: 0 0.3rem; gap: 0; border-radius: var(--radius); background: var(--card) }
.sheet :global(li:has(.pointed-out)), .tile.pointed-out { border-color: var(--warning-mark); background: var(--warning-soft); box-shadow: 0 0 0 1px var(--warning-mark) }
.placed { flex: 1; gap: 0.15rem; min-width: 0 }
.placed .line { padding-block: 0.4rem; margin-inline-start: 0.5rem }
.placed button { flex: none }
.placed button[aria-disabled=true] { opacity: 0.3 }
.slot { display: grid; place-items: center; min-height: 2.75rem; border: 1.5px dashed color-mix(in oklab, var(--primary) 40%, transparent); border-radius: var(--radius); color: var(--muted-foreground) }
.sheet:has(.placed) .slot { margin-top: 0.4rem }

@media (max-width: 50rem) {
  .workbench { grid-template-columns: minmax(0, 1fr); gap: 1.25rem }

  /* The program is under the pile here, so the pile is packed into two columns. Closing the gaps that picked
     lines leave would move the rest from under her finger, so only a tile's text decides its size. */
  .pile { grid-template-columns: repeat(2, minmax(0, 1fr)) }
  .pile li { display: grid; margin: 0 }
  .tile { position: relative; padding: 0.4rem 0.5rem 0.2rem }
  .tile[aria-disabled=true] { padding-bottom: calc(0.2rem + 2px) }
  .tile .line { font-size: 0.85rem; line-height: 1.2 }
  .tile :global(svg) { display: none }
  .badges { position: absolute; top: -0.5rem; inset-inline-end: 0.4rem; display: flex; gap: 0.25rem; pointer-events: none }
  .badges .badge { min-height: 0; padding-block: 0; font-size: 0.75rem; line-height: 1.2 }
  .removed { gap: 0.25rem }
  .removed li { min-height: 0; padding: 0 0.5rem }
}
