.passing { display: grid; justify-items: center; gap: 0.5rem; margin-block: auto; padding-block: 2.5rem }
.passing > :global(svg) { width: 3rem; height: 3rem; color: var(--raindrop) }
