.welcome {
  display: grid;
  grid-template-columns: minmax(0, 1fr) 24rem;
  align-content: center;
  gap: 2rem;
  max-width: 72rem;
  min-height: 100dvh;
  margin-inline: auto;
  padding: 1.5rem;
}

.welcome > .stack { grid-row: span 2; align-self: start }
.picture { overflow: hidden; border-radius: 1.25rem }
.picture h1 { margin: 1.25rem 0.5rem 0.5rem; font-size: clamp(2rem, 5vw, 3.2rem); line-height: 1.1 }
.picture p { margin: 0 0.5rem 2rem; font-size: 1.15rem }
.meadow { --size: min(8rem, 22%); display: flex; justify-content: space-evenly; padding: 0.25rem 0.5rem 1.5rem; background: var(--moss) }

@media (max-width: 56rem) {
  .welcome { grid-template-columns: minmax(0, 1fr); gap: 1.25rem; padding: 0.75rem }
  .welcome > .stack { grid-row: auto }
}
