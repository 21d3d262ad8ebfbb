.solved { display: grid; grid-template-columns: repeat(auto-fit, minmax(min(19rem, 100%), 1fr)); gap: 2rem; align-items: center; padding: 2rem }
.solved h2 { font-size: 1.6rem; outline: none }
.medal { display: grid; place-items: center; width: 4rem; height: 4rem; border-radius: 50%; background: var(--soft); color: var(--ink) }
.medal :global(svg) { width: 2rem; height: 2rem }

@media (prefers-reduced-motion: no-preference) {
  .medal { animation: pop 0.5s cubic-bezier(0.3, 1.8, 0.5, 1) }
}

@keyframes pop { from { scale: 0.3 } }
