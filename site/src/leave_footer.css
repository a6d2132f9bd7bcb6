footer p { margin: 0 }
footer { grid-column: 1 / -1; display: flex; flex-wrap: wrap; align-items: center; justify-content: center; gap: 0 0.5rem }
