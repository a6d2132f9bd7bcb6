header { grid-column: 1 / -1; justify-content: space-between }
h2 { margin: 0; padding-inline: 0.5rem; font-family: var(--font-heading); font-size: 1.3rem }
