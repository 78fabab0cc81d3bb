.routines {
  display: grid;
  grid-template-columns: repeat(auto-fit, minmax(min(16.5rem, 100%), 1fr));
  gap: 0.5rem 1.1rem;
  align-items: start;
}

.guesses { display: grid; gap: 0.25rem }
header, footer { display: flex; align-items: center; justify-content: space-between; gap: 0.75rem }
footer button { flex: none }
h4 { color: var(--knitter); font-size: 1rem }

.guess { display: grid; grid-template-columns: 1rem repeat(4, 1fr); gap: 3px; align-items: center }
.guess.hinted { border-radius: 7px; outline: 3px solid var(--hint); outline-offset: 1px }
.step-number { color: var(--knitter); font-weight: 700 }

label {
  position: relative;
  display: flex;
  align-items: center;
  justify-content: center;
  gap: 3px;
  width: auto;
  min-height: 2rem;
  border-radius: 7px;
  background: color-mix(in srgb, var(--knitter) 8%, var(--sheet));
  font-size: 0.8rem;
  white-space: nowrap;
}

label:hover { background: color-mix(in srgb, var(--knitter) 20%, var(--sheet)) }
label:has(:focus-visible) { outline: 2px solid var(--foreground); outline-offset: 1px }
label.known:not(.chosen) { background: none; opacity: 0.35 }
label.chosen { background: var(--knitter); color: var(--on-knitter) }

/* The radio button is invisible, and covers its label. */
input { position: absolute; inset: 0; width: 100%; height: 100%; margin: 0; opacity: 0 }

/* A mark is filled in by style.css, the focus is a ring inside one step, and a hint goes round the whole row. */
@media (forced-colors: active) {
  label:has(:focus-visible) { outline-color: currentColor; outline-offset: -3px }
  .guess.hinted { outline-style: dashed }
}
