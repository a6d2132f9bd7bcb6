.standings { --gap: 0.75rem; display: flex; flex-direction: column; grid-column: 1; padding: 1rem 1.15rem }
.mine { font-weight: 600 }

.champions {
  display: flex;
  grid-column: 1 / -1;
  align-items: center;
  justify-content: center;
  gap: 0.9rem;
  padding: 1rem 1.15rem;
  border-radius: 1.25rem;
  background: var(--dry);
  color: var(--dry-ink);
}

.champions h2 { margin: 0; font-family: var(--font-heading); font-size: 1.8rem }
.champions p { margin: 0.15rem 0 0 }
.champions :global(svg) { flex: none; width: 2.75rem; height: 2.75rem }

/* Nine columns have to fit, so the name gets whatever room the numbers don't need. */
.standings :global(:is(th, td)) { width: 1%; min-width: 0 }
.standings :global(:is(th, td):nth-child(2)) { width: auto; overflow-wrap: anywhere }

@media (max-width: 34rem) {
  .standings { padding-inline: 0.6rem }
  .standings :global(:is(th, td)) { padding-inline: 0.2rem; font-size: 0.8rem }
  .standings :global(th) { font-size: 0.7rem }

  /* The races' columns spread out as the screen allows, and lines part them where it doesn't. */
  .standings :global(:is(th, td):nth-child(n + 3):nth-last-child(n + 3)) { padding-inline: clamp(0.2rem, 6vw - 1rem, 0.65rem) }
  .standings :global(:is(th, td):nth-child(n + 3):not(:last-child)) { border-inline-start: 1px solid var(--border) }
  .points { display: inline-block; min-width: 2ch }
}
