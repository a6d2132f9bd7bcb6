.rules { display: grid; grid-template-columns: repeat(auto-fit, minmax(min(17rem, 100%), 1fr)); gap: 1.1rem 1.5rem; margin: 0; padding: 0; list-style: none }
.rules li { display: flex; align-items: start; gap: 0.8rem; margin: 0 }
.rules p { margin: 0.1rem 0 0 }
.sign { display: grid; flex: none; padding: 0.6rem; border-radius: 50%; background: var(--wet); color: var(--wet-ink) }
.sign :global(svg) { width: 1.2rem; height: 1.2rem }
.example { padding: 0.7rem 0.9rem; border-radius: var(--radius); background: var(--muted) }
h2:focus-visible { outline: none }
