.story { max-height: 19rem; margin: 0; padding: 0; overflow-y: auto; list-style: none }
.story:empty { display: none }

li { display: grid; grid-template-columns: 7.75rem minmax(0, 1fr); align-items: baseline; gap: 0.75rem; margin: 0; padding-block: 0.45rem }
li + li { border-top: 1px solid var(--border) }
p { margin: 0 }

.when { padding: 0.15rem 0.5rem; border-radius: 0.5rem; font-size: 0.85rem; font-weight: 600; white-space: nowrap }
.when :global(svg) { display: inline; margin-right: 0.35rem; vertical-align: -0.15em }
.wet { background: var(--wet); color: var(--wet-ink) }
.dry { background: var(--dry); color: var(--dry-ink) }

@media (max-width: 44rem) {
  li { grid-template-columns: minmax(0, 1fr); justify-items: start; gap: 0.25rem }
}
