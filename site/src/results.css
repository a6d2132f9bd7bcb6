.headline { font-family: var(--font-heading); font-size: 1.6rem }
.places { --size: 2.75rem; border: 0 }
.places li { align-items: center; min-height: 0; padding: 0.4rem 0.6rem }
.winner { border-radius: var(--radius); background: var(--dry); font-weight: 600 }
.place { flex: none; width: 2rem }
.name { flex: 1; overflow-wrap: anywhere }
