fieldset { display: grid; grid-template-columns: repeat(3, 1fr); gap: 0.5rem }

label {
  position: relative;
  display: grid;
  grid-template-columns: 1fr;
  align-content: start;
  gap: 0.125rem;
  padding: 0.625rem;
  border: 1px solid var(--border);
  border-radius: var(--radius);
  cursor: pointer;
}

label:has(:checked) { border-color: var(--primary); box-shadow: inset 0 0 0 1px var(--primary); background: var(--accent) }
label:has(:focus-visible) { outline: 2px solid var(--ring); outline-offset: 2px }
input { position: absolute; inset: 0; width: 100%; height: 100%; margin: 0; opacity: 0; cursor: pointer }
small { grid-column: 1; line-height: 1.3 }
