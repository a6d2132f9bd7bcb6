.board {
  display: grid;
  grid-template-columns: minmax(0, 3fr) minmax(0, 2fr);
  align-content: start;
  gap: 1rem;
  width: 100%;
  max-width: 74rem;
  margin-inline: auto;
  padding: 1rem 1.5rem 3rem;
}

.cup > :global(.chatter) { grid-column: 1 / -1 }
.cup > :global([role=tabpanel]) { display: grid; grid-column: 1 / -1; grid-template-columns: subgrid; gap: inherit; margin: 0; padding: 0 }

/* This leaves room to scroll the last of the page clear of the notice. */
.board:has(:global(.return-notice)) { padding-bottom: 8rem }

@media (max-width: 60rem) {
  .board { grid-template-columns: minmax(0, 1fr); gap: 0.75rem; padding: 0.5rem 0.5rem 2rem }
}
