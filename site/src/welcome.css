.welcome { display: grid; grid-template-columns: repeat(auto-fit, minmax(min(20rem, 100%), 1fr)); gap: 2rem 4rem; align-content: center; align-items: center; max-width: 62rem; min-height: 100dvh; margin-inline: auto; padding: 2rem 1.25rem }
.name { display: flex; align-items: center; gap: 0.5rem; color: var(--primary-text); font-weight: 600 }
h1 { font-size: clamp(1.8rem, 4vw, 2.6rem); line-height: 1.12 }
.example { max-width: 20rem; margin-top: 0.5rem; rotate: -1.5deg }
