.home {
  display: grid;
  grid-template-columns: minmax(0, 1fr) 28rem;
  align-items: start;
  align-content: start;
  gap: 2rem;
  width: 100%;
  max-width: 74rem;
  margin-inline: auto;
  padding: 2rem 1.5rem;
}

.empty { --size: 7rem; justify-items: center }
.races { display: grid; gap: 0.5rem; margin: 0; padding: 0; list-style: none }
.races:empty { display: none }
.races li { min-width: 0; margin: 0 }
.races a { --size: 3.5rem; display: flex; align-items: center; gap: 0.9rem; padding: 0.7rem 1rem; color: inherit; text-decoration: none }
.races a:hover { border-color: var(--primary) }
.about { display: grid; flex: 1; min-width: 0; overflow-wrap: anywhere }
.badge { flex: none }
form .row > div { flex: 1 }
form input { width: 100% }

@media (max-width: 60rem) {
  .home { grid-template-columns: minmax(0, 1fr); gap: 1.25rem; padding: 1.25rem 0.75rem }
}
