.sky {
  position: relative;
  overflow: hidden;
  padding: 1rem 1.25rem 3rem;
  background-color: var(--dawn);
  transition: background-color 0.5s;
}

.sky.wet { background-color: var(--wet) }
.sky.dry { background-color: var(--dry) }
.words { position: relative }

.sun {
  position: absolute;
  top: 100%;
  left: 62%;
  width: 4.5rem;
  aspect-ratio: 1;
  border-radius: 50%;
  background: var(--sun);
  box-shadow: 0 0 0 0.75rem rgb(255 203 71 / 0.25), 0 0 0 1.75rem rgb(255 203 71 / 0.12);
}

.dry .sun { top: 1.5rem }
.wet .sun { top: 140% }
.dawn .sun { top: calc(100% - 3.5rem) }

.rain i {
  position: absolute;
  top: -1.5rem;
  width: 2px;
  height: 1.1rem;
  border-radius: 1px;
  background: var(--raindrop);
  opacity: 0.55;
  rotate: 12deg;
  animation: fall 1.3s linear infinite paused;
}

.bank { position: absolute; inset: auto 0 -1px; width: 100%; height: 4.375rem }
.stalk { fill: none; stroke: var(--stalk); stroke-width: 1.5 }
.capsule { fill: var(--stalk) }
.far { fill: var(--moss-shade) }
.near { fill: var(--moss) }

@media (prefers-reduced-motion: no-preference) {
  .sun { transition: top 0.6s }
  .rain i { animation-play-state: running }
}

@keyframes fall { to { translate: -3rem 18rem } }
