.squares { display: flex; flex-wrap: wrap; gap: 0.25rem }
.square { display: flex; align-items: center; justify-content: center; gap: 0.15rem; width: 2.75rem; height: 1.9rem; border-radius: 0.45rem; background: var(--soft); color: var(--ink); font-size: 0.85rem; text-decoration: none }
.square:hover { box-shadow: inset 0 0 0 1.5px var(--ink) }
