# Reviews

## 2027-01-09, after "Finish a knitter with one press" (bfd63ac)

**No bug found.**

### What was tried

All play was in Chromium, on the built page, and was compared with a model written for this review.

- About 20,000 random actions by mouse and keyboard, at widths of 360, 1000 and 1280, on handmade and
  basket scarves. They mixed Move, Finish, Undo, Redo, marks, peeks, hints, watching a theory, both
  checks, waiting points, changing scarf, reloading and "Start over". The order, scarf, notebook,
  total, hint, verdict and its example, tally and result always matched the model.
- The 9,999 scarves come to 1,777 different puzzles, if starting counts from 3 up are taken as one.
  By the model, each goes wrong as it stands and has a perfect repair.
- Two tabs on one scarf: "Start over" while the other watches a theory, finding the routines during
  its trial, and a new waiting point during its replay. Back during a replay, with a half-made wait,
  and with the "Start over" question open.
- Storage that's full or blocked (the player is told), and a save that's cut short and then put back.
- Double clicks, Caps Lock, Ctrl+A, keys after a button turns unavailable or while the help is open,
  15 ordinary and odd `?scarf=` values, and a theory of 16 knits at a width of 320.
- Scarf 8 with 500 trials in its notebook. On a busy machine a hint took up to 0.8 s, a mark 0.4 s
  and a move 0.2 s.

Not tried: another browser, a real phone or a screen reader.

### For the owner to decide

- **"On to the basket" can open a mended scarf.** Mend scarves 9 and 8, and press it on scarf 8's
  verdict. It opens scarf 9, while the basket button at the top offers scarf 10. Should it, and
  "Next scarf", pass over mended scarves too?
- **Finish stops at a waiting point,** as README.md's open question says. On scarf 2, with Alba's
  step 3 waiting for Basil's step 4, "Finish Alba" takes two steps, and her Move button says why.

These gaps are among README.md's choices, and the owner has already accepted them. Each was seen.

- **Progress can be set aside without a word.** With the saved text's last character cut off, every
  scarf starts afresh, and a rosette goes. The old text is kept under `two-knitters.unread`, but the
  page can't bring it back. A waiting point on a step that doesn't exist resets just its own scarf.
- **Two tabs that save at the same instant lose one change.** With a peek on scarf 7 and another on
  scarf 8 timed for the same millisecond, one was lost in 20 tries out of 20. That took a script.
- **A saved result is believed.** Changing `unsolved` to `perfect` in storage awards the rosette.

## 2027-01-09, a second look at the same code (3603daf)

**One bug found,** in how the page is drawn. No wrong answer or lost progress was found.

### The bug: in high contrast, the player can't see their marks

- **Input.** Turn on forced colors, as a Windows contrast theme does. Here that was Chromium's
  emulation of `forced-colors: active`, which is under Rendering in its developer tools. On a fresh
  scarf 1, mark Alba's step 1 as Read, change it to Knit, and then mark all eight steps.
- **The right answer.** Each row shows which kind of step is marked, as it does in ordinary colors.
  The marks are the player's theory, and a hint such as "Your mark for Alba's step 1 is ruled out"
  means little to someone who can't see what they marked.
- **What the page did.** Pictures of the grid when blank and after each of those three changes were
  identical, pixel for pixel, in both the light theme and the dark one. In ordinary colors all four
  differ. The marks do count, and a step that's been peeked at can still be read.
- **In the same mode,** the Move buttons look like plain text, while the Finish buttons keep their
  outlines. TICKET.md says that the Move buttons stay the most prominent.

### What was tried

All play was in Chromium, on the released site, served from a subfolder.

- Dark mode, forced colors, larger text, a short laptop window, and an emulated touch screen, both
  upright and sideways. Tab, Enter, Space and the arrow keys, a held key, and other keyboard layouts.
  Every control and picture in the accessibility tree has a name, in both halves and while watching.
- By a new model of all 9,999 scarves, trials can always single out the true routines, so no other
  theory can pass. None has more than 11,881 pairs, as README.md says.
- 24 scarves solved by hints alone: the handmade eight, and basket ones that start at 0, 1, 2 and 39.
  On those, the map's fences and the editor's threads for 96 sets of waiting points, and the counter
  and thought bubbles at 960 turns. All of those, and every total, matched the model.
- Saves with up to 3,000 mended scarves (3.7 MB), where a press took at most 0.3 s. Opening scarves
  10 to 1509 by the basket button, which took at most 0.5 s each.
- Leaving the page, saving in another tab, and coming Back to the cached page. Nothing was lost.

Not tried: another browser, a real phone, a real screen reader or Windows itself. The first review's
questions and accepted gaps weren't tried again.

### For the owner to decide

- **On a phone held sideways, "Watch it" plays out of sight.** At 844 by 390, find scarf 1's routines,
  press "Check every order", and then "Watch it". The page scrolls to the beads and buttons, and leaves
  the counter, the scarf and the thought bubbles above the screen. Upright, they're all in view.
- **With larger text, a phone's page scrolls sideways.** With the browser's font at 20 px on a screen
  360 wide, "Mend the scarf" on scarf 8 is 383 wide. At 24 px on one 390 wide, it's 458, and the first
  half is 427. At the usual 16 px, both fit 320.
- **The letter keys need a Latin layout.** With a Russian one, the A key doesn't move Alba.
