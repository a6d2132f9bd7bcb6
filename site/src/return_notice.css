/* It floats, so it stays in view, and nothing moves under a finger as it comes and goes. */
.return-notice {
  position: fixed;
  z-index: 5;
  inset: auto 0.5rem 0.75rem;
  justify-content: center;
  width: fit-content;
  margin-inline: auto;
  padding: 0.7rem 1rem;
  border: 2px solid var(--primary);
  box-shadow: 0 0.25rem 1.5rem rgb(0 0 0 / 0.3);
}
