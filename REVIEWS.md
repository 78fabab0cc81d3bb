# Reviews

## 2027-01-09, after "Finish a knitter with one press" (bfd63ac)

**No bug found.**

### What was tried

All play was in Chromium, on the built page, and was compared with a model written for this review.

- About 20,000 random actions by mouse and keyboard, at widths of 360, 1000 and 1280, on handmade and
  basket scarves. They mixed Move, Finish, Undo, Redo, marks, peeks, hints, watching a theory, both
  checks, waiting points, changing scarf, reloading and "Start over". The order, scarf, notebook,
  total, hint, verdict and its example, tally and result always matched the model.
- The 9,999 scarves come to 1,777 different puzzles, if starting counts from 3 up are taken as one.
  By the model, each goes wrong as it stands and has a perfect repair.
- Two tabs on one scarf: "Start over" while the other watches a theory, finding the routines during
  its trial, and a new waiting point during its replay. Back during a replay, with a half-made wait,
  and with the "Start over" question open.
- Storage that's full or blocked (the player is told), and a save that's cut short and then put back.
- Double clicks, Caps Lock, Ctrl+A, keys after a button turns unavailable or while the help is open,
  15 ordinary and odd `?scarf=` values, and a theory of 16 knits at a width of 320.
- Scarf 8 with 500 trials in its notebook. On a busy machine a hint took up to 0.8 s, a mark 0.4 s
  and a move 0.2 s.

Not tried: another browser, a real phone or a screen reader.

### For the owner to decide

- **"On to the basket" can open a mended scarf.** Mend scarves 9 and 8, and press it on scarf 8's
  verdict. It opens scarf 9, while the basket button at the top offers scarf 10. Should it, and
  "Next scarf", pass over mended scarves too?
- **Finish stops at a waiting point,** as README.md's open question says. On scarf 2, with Alba's
  step 3 waiting for Basil's step 4, "Finish Alba" takes two steps, and her Move button says why.

These gaps are among README.md's choices, and the owner has already accepted them. Each was seen.

- **Progress can be set aside without a word.** With the saved text's last character cut off, every
  scarf starts afresh, and a rosette goes. The old text is kept under `two-knitters.unread`, but the
  page can't bring it back. A waiting point on a step that doesn't exist resets just its own scarf.
- **Two tabs that save at the same instant lose one change.** With a peek on scarf 7 and another on
  scarf 8 timed for the same millisecond, one was lost in 20 tries out of 20. That took a script.
- **A saved result is believed.** Changing `unsolved` to `perfect` in storage awards the rosette.
