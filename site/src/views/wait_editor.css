/* The steps and threads are all measured in --unit, so that they stay in line. It's a rem, unless
   large text on a phone leaves no room for that. The words keep their size either way. */
.editor {
  --unit: min(1rem, 5vw);
  display: grid;
  flex: 1 1 17rem;
  grid-template-columns: 1fr calc(5 * var(--unit)) 1fr;
  align-items: start;
}

/* The threads are drawn at 16 to the unit, with a step every 2.25 units. */
.steps {
  display: grid;
  grid-auto-rows: calc(2 * var(--unit));
  grid-template-rows: 1.5rem;
  gap: calc(0.25 * var(--unit));
}

.threads { width: 100%; margin-top: calc(1.5rem + 0.25 * var(--unit)); overflow: visible }

h4 { color: var(--knitter); font-size: 1rem }

.steps button {
  justify-content: start;
  gap: 0.4rem;
  height: auto;
  min-height: 0;
  padding: 0 0.6rem;
  border: 1px dashed transparent;
  border-radius: 7px;
  background: color-mix(in srgb, var(--knitter) 12%, var(--sheet));
  white-space: nowrap;
}

.steps button:hover { background: color-mix(in srgb, var(--knitter) 24%, var(--sheet)) }
.steps button[aria-pressed="true"] { background: var(--knitter); color: var(--on-knitter) }
.steps.invited button { border-color: var(--knitter) }

/* A contrast theme draws even a transparent border. */
@media (forced-colors: active) {
  .steps button { border-style: solid }
  .steps.invited button { border: 2px dashed Highlight }
}

.thread { fill: var(--knitter) }
.cord { fill: none; stroke: var(--knitter); stroke-width: 2.5 }
.pause { stroke: var(--on-knitter); stroke-width: 2.2 }

.waits { display: grid; gap: 0.25rem; margin: 0; padding: 0; list-style: none }
.waits li { display: flex; align-items: center; gap: 0.5rem; margin: 0; color: var(--knitter) }
.waits span { flex: 1; color: var(--foreground); line-height: 1.25 }

/* There's room for two lines, so that the steps don't move between the two picks. */
@media (max-width: 40rem) {
  .instruction { min-height: 3em }
}
