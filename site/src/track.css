.lanes { display: grid; gap: 0.25rem; margin: 0; padding: 0.25rem 0.75rem 0.75rem; list-style: none; background: var(--moss) }

.lane {
  display: grid;
  grid-template-columns: 10.5rem 1fr 3.25rem;
  align-items: center;
  margin: 0;
  padding: 0.25rem 0.75rem;
  border-radius: 0.9rem;
  background: var(--lane);
}

.lane.mine { background: var(--own-lane) }
.who { display: grid; min-width: 0; line-height: 1.25 }
.name { display: flex; align-items: baseline; gap: 0.4rem; min-width: 0 }
.name strong { overflow: hidden; text-overflow: ellipsis; white-space: nowrap }
.tag { padding: 0 0.4rem; border-radius: 1rem; background: var(--skin); color: #2a2320; font-size: 0.72rem }
.doing { color: inherit; opacity: 0.85 }
.score { text-align: end; font-variant-numeric: tabular-nums }
.score b { font-size: 1.25rem }
.score small { color: inherit }

.path { --size: 4.25rem; position: relative; height: 2.9rem; margin-inline: 2.25rem }
.mark, .goal, .pawn { position: absolute; translate: -50% 0 }
.mark { top: calc(50% + 0.3rem); width: 0.4rem; height: 0.4rem; border-radius: 50%; background: var(--moss-mark) }
.mark.fifth { scale: 1.6 }
.mark.passed { background: var(--skin); box-shadow: 0 0 0 1px var(--outline) }

.goal { top: 0.6rem; left: 100% }
.goal :global(svg) { width: 1.9rem; height: 1.9rem; fill: #9bd3ff; color: #2c6ba0; stroke-width: 1.3 }

.change {
  position: absolute;
  top: -0.1rem;
  right: 82%;
  padding: 0 0.35rem;
  border-radius: 1rem;
  background: #20629b;
  color: white;
  font-size: 0.78rem;
}

.change.back { background: #9a5410 }

@media (prefers-reduced-motion: no-preference) {
  .pawn { transition: left 0.6s cubic-bezier(0.3, 1.25, 0.6, 1) }
  .change { animation: pop 0.4s }
}

@keyframes pop { from { scale: 0.3; opacity: 0 } }

@media (max-width: 44rem) {
  .lanes { padding-inline: 0.4rem }
  .lane { grid-template-columns: 1fr auto; padding: 0.3rem 0.6rem 0.1rem }
  .who { display: flex; align-items: baseline; gap: 0.5rem }
  .doing { white-space: nowrap }
  .score { margin-left: 0.5rem }
  .score b { font-size: 1rem }
  .path { --size: 3rem; grid-area: 2 / 1 / 3 / 3; height: 2.1rem; margin-inline: 1.4rem 1rem }
  .mark { width: 0.25rem; height: 0.25rem }
  .goal { top: 0.4rem }
  .goal :global(svg) { width: 1.5rem; height: 1.5rem }
}
