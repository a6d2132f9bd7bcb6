.tardigrade { display: block; width: var(--size, 4rem); height: auto; flex: none; overflow: visible }
.shadow { fill: rgb(0 0 0 / 0.16) }

path { stroke-linecap: round; stroke-linejoin: round; stroke-width: 1.6 }
.skin { fill: var(--skin); stroke: var(--outline) }
.far { fill: color-mix(in oklab, var(--skin), var(--outline) 35%); stroke: var(--outline) }
.line { fill: none; stroke: var(--outline); stroke-width: 1.3 }
.shine { fill: none; stroke: rgb(255 255 255 / 0.65); stroke-width: 2.2 }
.cheek { fill: rgb(255 90 110 / 0.35) }
.eye { fill: #2a2320 }
.lid { fill: none; stroke: #2a2320; stroke-width: 2 }
.snore { fill: none; stroke: currentColor; stroke-width: 2 }

@media (prefers-reduced-motion: no-preference) {
  .standing, .curled { transform-origin: 50px 60px; animation: breathe 2.4s ease-in-out infinite alternate }
  .snore { animation: snore 1.8s ease-in-out infinite alternate }
  .snore.late { animation-delay: -0.9s }
}

@keyframes breathe { to { scale: 1.015 0.965 } }
@keyframes snore { to { opacity: 0.25; translate: 0 -2px } }
