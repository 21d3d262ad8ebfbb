.tally { display: flex; gap: 2px; height: 0.6rem; overflow: hidden; border-radius: 0.3rem }
.tally:empty { background: var(--secondary) }
.tally span { background: var(--mark) }
