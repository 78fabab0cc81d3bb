.movers { display: grid; grid-template-columns: 1fr 1fr; gap: 0.75rem }
.choices { display: grid; gap: 0.6rem 0.3rem }

.mover {
  position: relative;
  display: grid;
  gap: 0;
  height: auto;
  padding: 0.55rem 0.5rem;
  border: 0;
  background: var(--knitter);
  box-shadow: 0 3px color-mix(in srgb, var(--knitter), black 35%);
  color: var(--on-knitter);
  font-size: 1.05rem;
  touch-action: manipulation;
}

.mover kbd {
  position: absolute;
  right: 0.8rem;
  border: 1px solid;
  background: none;
  box-shadow: none;
  color: inherit;
}

.mover small { color: inherit; font-weight: 400 }
.mover:hover { filter: brightness(1.08) }
.mover:active { translate: 0 2px; box-shadow: none }

.mover[aria-disabled="true"] {
  background: color-mix(in srgb, var(--knitter) 12%, var(--sheet));
  box-shadow: none;
  color: var(--knitter);
  filter: none;
  opacity: 1;
}

.finisher {
  border: 1px solid color-mix(in srgb, var(--knitter) 45%, var(--sheet));
  background: none;
  color: var(--knitter);
  touch-action: manipulation;
}

.finisher:hover:not([aria-disabled="true"]) {
  background: color-mix(in srgb, var(--knitter) 12%, var(--sheet));
}

/* A contrast theme takes away the fill, so a heavy border stands in for it. */
@media (forced-colors: active) {
  .mover { padding-block: calc(0.55rem - 4px); border: 4px solid }
  .mover[aria-disabled="true"] { border-color: GrayText; color: GrayText; opacity: 0.6 }
}

/* Beside the desk, Finish is next to Move (see large_text.css), which leaves Move less room. */
@media (min-width: 62rem) {
  .mover { padding-right: 1.5rem }
  .mover kbd { right: 0.4rem }
}

.ending { display: flex; flex-wrap: wrap; align-items: center; justify-content: end; gap: 0.5rem }
.ending .row { --gap: 0.25rem }
.report { display: flex; flex: 1 1 14rem; align-items: center; min-height: 3em }
