.chatter { --gap: 0.75rem; display: flex; flex-direction: column; padding: 1rem 1.15rem }
.remarks { flex: 1; min-height: 3rem; max-height: 16rem; overflow-y: auto }
.remarks p { margin: 0 0 0.4rem }
.remarks b { padding: 0.05rem 0.45rem; border-radius: 1rem; background: var(--skin); color: #2a2320 }
.remarks .gone { background: var(--muted); color: inherit }
form { flex-wrap: nowrap; margin-top: auto }
form > div { flex: 1; min-width: 0 }
