.panel { --gap: 1.75rem }
.with-aside, .tries > div { --gap: 0.9rem }
p { margin: 0 }
code { overflow-wrap: anywhere }

.figures { display: grid; grid-template-columns: repeat(auto-fit, minmax(9.5rem, 1fr)); gap: 0.75rem; margin: 0 }
.figures > div { padding: 0.9rem 1.1rem; border-radius: var(--radius); background: var(--soft) }
.figures dt { color: var(--ink); font-size: 0.9rem }
.figures dd { margin: 0; color: var(--ink); font-size: 2rem; font-weight: 700; line-height: 1.2 }

.mistakes { display: grid; gap: 1.1rem; margin: 0; padding: 0; list-style: none }
.mistakes li { display: grid; gap: 0.3rem; margin: 0 }
.bar { height: 0.45rem; border-radius: 0.25rem; background: var(--secondary) }
.bar span { display: block; height: 100%; border-radius: inherit; background: var(--warning-mark) }

.tries { width: 30rem; max-width: 100vw }
.attempt { --gap: 0.5rem; padding-top: 0.9rem; border-top: 1px solid var(--border) }
