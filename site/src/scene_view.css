.scene { grid-column: 1 / -1; overflow: hidden; border-radius: 1.25rem; scroll-margin-top: 4rem }
.scene .row { flex-wrap: nowrap; align-items: start }
.scene p { color: inherit }
