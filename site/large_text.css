/* The layout for large text on a phone. A rem follows the browser's font, so a screen that's 360 wide
   is under 20rem once the font is over 18 px. At the usual 16 px, no screen of 320 or more is.

   The views' own sheets come after this one, so a selector here has to be the more specific. */
@media (width < 20rem) {
  /* Each knitter's buttons need a row. */
  #trial .movers { grid-template-columns: 1fr }

  /* A word goes under its icon. */
  .guess label { flex-direction: column; gap: 0; padding-block: 0.25rem }
  #rehearsal .buttons button { flex-direction: column; gap: 0; height: auto; padding: 0.3rem 0.2rem }

  /* What won't fit on one line goes on to another. */
  .desk [role="tab"] { flex: 1 1 auto; height: auto; padding-block: 0.4rem; white-space: normal }
  .desk footer, .desk .predicted { flex-wrap: wrap }

  /* The two routines have to stay side by side, so all but their words shrink. */
  .editor .steps button { gap: 3px; padding: 0 3px }
  .editor .steps button svg { width: var(--unit); height: var(--unit) }
}

/* Once a knitter has a row, Finish goes next to Move. So it does beside the desk, where the trial has
   to fit the window's height, and has no room for another row. */
@media (width < 20rem), (min-width: 62rem) {
  #trial .choices { grid-template-columns: 1fr min-content }
  #trial .finisher { height: auto; padding: 0 0.5rem; line-height: 1.25; white-space: normal }
}
