.board {
  display: grid;
  grid-template-columns: minmax(0, 3fr) minmax(0, 2fr);
  align-content: start;
  gap: 1rem;
  width: 100%;
  max-width: 74rem;
  margin-inline: auto;
  padding: 1rem 1.5rem 3rem;
}

.card { --gap: 0.75rem; display: flex; flex-direction: column; padding: 1rem 1.15rem }

.cup > header, .cup > :global(.chatter) { grid-column: 1 / -1 }
.cup > header { justify-content: space-between }
.cup > :global([role=tabpanel]) { display: grid; grid-column: 1 / -1; grid-template-columns: subgrid; gap: inherit; margin: 0; padding: 0 }
.round { margin: 0; padding-inline: 0.5rem; font-family: var(--font-heading); font-size: 1.3rem }

.card:focus-visible { outline: none }
#move { scroll-margin-block: 4rem 0.5rem }

/* This leaves room to scroll the last of the page clear of it. */
.board:has(:global(.call-back)) { padding-bottom: 8rem }

footer p { margin: 0 }
footer { grid-column: 1 / -1; display: flex; flex-wrap: wrap; align-items: center; justify-content: center; gap: 0 0.5rem }

@media (max-width: 60rem) {
  .board { grid-template-columns: minmax(0, 1fr); gap: 0.75rem; padding: 0.5rem 0.5rem 2rem }
}
