.cards { display: grid; grid-template-columns: repeat(auto-fill, minmax(min(19rem, 100%), 1fr)); gap: 1rem; padding: 0; list-style: none }
.cards li { margin: 0 }
.card { display: grid; grid-template-rows: auto 1fr auto; gap: 0.75rem; height: 100%; border-bottom-width: 3px; color: inherit; text-decoration: none }
.card:hover { border-color: var(--primary) }
.card h2 { display: flex; align-items: center; gap: 0.7rem; overflow-wrap: anywhere }
.excerpt { display: -webkit-box; align-self: start; overflow: hidden; overflow-wrap: anywhere; -webkit-box-orient: vertical; -webkit-line-clamp: 3 }
.ordinal { display: grid; flex: none; place-items: center; width: 2.25rem; height: 2.25rem; border-radius: 0.6rem; background: var(--soft); color: var(--ink); font-size: 1rem }

.trail { display: flex; gap: 0.25rem }
.trail span { flex: 1; height: 0.6rem; border-radius: 0.3rem; background: var(--mark) }
