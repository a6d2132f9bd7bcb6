.options { display: grid; flex: 1; grid-template-columns: repeat(5, minmax(0, 1fr)); gap: 0.5rem }

.option {
  display: grid;
  align-content: center;
  justify-content: stretch;
  grid-template-columns: minmax(0, 1fr);
  gap: 0;
  height: auto;
  padding: 0.7rem 0.5rem;
  border: 1px solid var(--border);
  border-radius: var(--radius);
  text-align: center;
}

.option:enabled:hover { background: var(--accent) }
.option[aria-pressed=true] { border-color: var(--primary); box-shadow: inset 0 0 0 1.5px var(--primary); background: var(--accent) }

.bet { display: grid; gap: 0.2rem }
.when { color: var(--muted-foreground) }
.gain { color: var(--wet-ink); font-size: 1.7rem; line-height: 1.1 }
.if-wet { margin-block: -0.2rem 0.2rem; color: var(--wet-ink) }
.gauge { display: block; height: 0.45rem; overflow: hidden; border-radius: 1rem; background: var(--sun) }
.gauge i { display: block; height: 100%; background: var(--raindrop) }

.commit { flex-wrap: nowrap; justify-content: space-between }
.commit button { flex: none; min-height: 2.6rem; padding-inline: 1.1rem }

.waiting { --size: 7rem; display: grid; justify-items: center; gap: 0.4rem; margin-block: auto; text-align: center }

@media (max-width: 44rem) {
  .options { grid-template-columns: 1fr; gap: 0.35rem }
  .option { grid-template-columns: minmax(0, 1fr) 4.5rem 6rem; align-items: center; padding: 0.4rem 0.7rem; text-align: start }
  .bet { display: contents }
  .when { grid-area: 2 / 1 }
  .gain { grid-area: 1 / 2; font-size: 1.25rem }
  .if-wet { grid-area: 2 / 2; margin: 0 }
  .gauge { grid-area: 1 / 3 }
  .chance { grid-area: 2 / 3; text-align: center }
  .commit { display: grid; justify-content: stretch }
}
