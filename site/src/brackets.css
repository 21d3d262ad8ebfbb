/* A row sets --reach to how far a bracket has to go past it, to meet the next row's. */
.brackets { display: flex; flex: none; align-self: stretch }
.brackets:empty { display: none }
.bracket { --color: var(--chart-1); margin-block: calc(-1 * var(--reach)); border: 0 solid var(--color); border-inline-start-width: 3px }
.bracket:nth-child(3n + 2) { --color: var(--chart-2) }
.bracket:nth-child(3n) { --color: var(--chart-3) }
.opens { margin-top: 0; border-top-width: 3px; border-start-start-radius: 0.4rem }
.closes { margin-bottom: 0; border-bottom-width: 3px; border-end-start-radius: 0.4rem }
