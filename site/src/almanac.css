.days { display: grid; grid-template-columns: repeat(7, minmax(0, 1fr)); gap: 0.3rem; margin: 0; padding: 0; list-style: none }

.day {
  position: relative;
  display: grid;
  place-items: center;
  height: 2.75rem;
  margin: 0;
  padding-top: 0.55rem;
  border-radius: 0.5rem;
  background: var(--muted);
  color: var(--muted-foreground);
}

.day > :global(svg) { width: 1.25rem; height: 1.25rem }
.wet { background: var(--wet); color: var(--wet-ink) }
.dry { background: var(--dry); color: var(--dry-ink) }
.past { opacity: 0.55 }
.day[aria-current] { box-shadow: inset 0 0 0 2px var(--foreground) }
.bet { outline: 2.5px dashed var(--primary); outline-offset: 0 }

.date { position: absolute; top: 0.15rem; left: 0.35rem; font-size: 0.7rem; font-weight: 600 }
.odds { font-size: 0.78rem }

.eye {
  position: absolute;
  top: -0.2rem;
  right: -0.2rem;
  display: grid;
  padding: 0.15rem;
  border-radius: 50%;
  background: var(--skin);
  color: #2a2320;
}

.eye :global(svg) { width: 0.8rem; height: 0.8rem }
.key { display: flex; flex-wrap: wrap; gap: 0.2rem 1rem; font-size: 0.8rem }
.key span { display: flex; align-items: center; gap: 0.3rem }
