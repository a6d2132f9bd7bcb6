.seats {
  display: grid;
  grid-template-columns: repeat(6, minmax(0, 1fr));
  gap: 0.75rem;
  padding: 0;
  list-style: none;
}

.seats li {
  position: relative;
  display: grid;
  place-content: center;
  justify-items: center;
  min-height: 10rem;
  margin: 0;
  padding: 0.75rem;
  border-radius: 1rem;
  text-align: center;
  overflow-wrap: anywhere;
}

.taken { --size: 5.5rem; background: color-mix(in oklab, var(--skin) 22%, var(--card)) }
.taken strong { margin-top: 0.5rem }
.taken button { position: absolute; top: 0.25rem; right: 0.25rem }
.free { border: 2px dashed var(--border); color: var(--muted-foreground) }
.card { --gap: 0.6rem }
.card > .row { margin-top: 0.4rem }
.code { font: 600 1.5rem ui-monospace, monospace; letter-spacing: 0.08em; user-select: all }

@media (max-width: 50rem) {
  .seats { grid-template-columns: repeat(3, minmax(0, 1fr)); gap: 0.5rem }
  .seats li { --size: 4rem; min-height: 7.5rem; padding: 0.5rem }
}
