@import "stet/look";

@palette { color: #5b46d9 }

:root {
  --radius: 0.7rem;
  --font-size: 1rem;
  --tint: color-mix(in oklab, var(--primary) 8%, var(--background));
}

h1 { overflow-wrap: anywhere }

/* A line of a program, wherever it's shown. */
.line { font-family: var(--font-mono, ui-monospace, monospace); font-size: 0.925rem; overflow-wrap: anywhere }
.line-number { flex: none; min-width: 2ch; color: var(--muted-foreground); font-size: 0.8rem; font-variant-numeric: tabular-nums; text-align: end }
.task { max-width: 44rem; margin-top: 0.3rem; color: var(--foreground); white-space: pre-line; overflow-wrap: anywhere }

.sign-in { width: 100%; max-width: 24rem; margin-inline: auto }
.signed-out { visibility: hidden }
.sign-in-again { width: 26rem; border: 0; background: none; box-shadow: none }
.sign-in-again[open] { display: grid; gap: 1rem }
.sign-in-again > .row { order: -1 }
.sign-in-again::backdrop { background: var(--background) }
fieldset[name=code] { display: contents }

/* The colors of a learner's standing on a puzzle. */
.is-untried { --mark: var(--accent); --soft: var(--secondary); --ink: var(--muted-foreground) }
.is-trying { --mark: var(--warning-mark); --soft: var(--warning-soft); --ink: var(--warning) }
.is-helped { --mark: var(--chart-1); --soft: var(--selected); --ink: var(--primary-text) }
.is-unaided { --mark: var(--success-mark); --soft: var(--success-soft); --ink: var(--success) }

/* A main column, with a panel beside it that stays in view. */
.with-aside { display: grid; grid-template-columns: minmax(0, 3fr) minmax(0, 2fr); gap: 2rem; align-items: start }
.with-aside > aside { position: sticky; top: 4.5rem }

@media (max-width: 58rem) {
  .with-aside { grid-template-columns: minmax(0, 1fr) }
  .with-aside > aside { position: static }
}
