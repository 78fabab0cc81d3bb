# Two Knitters, One Counter

A puzzle about race conditions, told in wool. Alba and Basil share a row counter, and each follows a
secret routine of four kinds of step: **read** the counter, **add 1** to the number in mind, **knit**
the row with that number, and **write** it back. Their scarf keeps coming out wrong.

1. **Run trials.** Choose who moves at each step, with the buttons or the A and B keys, or finish a
   knitter with one press. You see the stripes and the count only at the end, and each trial goes in
   your notebook.
2. **Work out the routines.** Mark each step, and check your theory. A wrong one is answered with a
   trial that it can't explain. If you're stuck, take a hint, watch your theory, or peek.
3. **Mend the scarf.** Pick a step, and then the other knitter's step that it must wait for. A failed
   repair comes with an order that you can watch. A reliable one that forbids no good order wins the
   rosette.

There are eight handmade scarves. Those from 9 to 9999 are made from their numbers, so an address
such as `?scarf=2027` can be sent to a friend. Progress is saved in the browser.

It's written in Stet, whose pages are experimental. It has been tried only in Chromium.

    stet run --watch                  # serves the page, and needs Node 22.15 or later
    stet prove --thorough
    stet test --thorough --scripts    # some tests need Chromium, and three scripts Python 3.10 too
    stet release                      # writes the site to site/dist

In site/src, rules/ has plain functions and their claims, state/ has the vars, and views/ draws. The
page changes its progress, and learns of the routines, by way of rules/workbook.stet.

## The keys

A and B move Alba and Basil, and finish them with Shift. U undoes, R redoes and N starts a new trial.

**A key that types something outside ASCII counts as the letter at its place on a US keyboard.** Any
other key goes by what it types. So Alba is moved by "ф" on a Russian keyboard, and by "a" on a
French one.

## Finishing a knitter

"Finish Alba" and "Finish Basil", or Shift+A and Shift+B, work in both halves of a puzzle.

- **A press takes the knitter's remaining steps at once,** up to any waiting point that holds them. It
  never moves the other knitter or changes a turn that's been taken, and it stops an order that's
  playing by itself.
- **It's the same as pressing Move that many times.** The stripes, the count and the notebook's entry
  are the same. Undo and Redo go a step at a time, and undone turns last until a different one is taken.
- **It's unavailable just when Move is,** and then does nothing, but keeps the focus. That's when the
  knitter has finished or is waiting, or the order has gone past a waiting point.

## Help for a stuck player

These are offered until the routines are found. They go by the starting count, the lengths, the
notebook's results, the revealed steps and the marks, and by nothing secret.

- **What still fits.** A pair of routines fits if it has the right lengths, agrees with the revealed
  steps, and gives every notebook trial's stripes and count. Any sequence of steps counts, and the
  marks play no part. The total shows once the notebook has both uninterrupted trials.
- **A hint** is the first of these that applies. In 2 and 3, Alba's steps come before Basil's, lowest
  first. A hint is never wrong, a suggested trial is always new, and one from 4 lowers the total.
  1. An uninterrupted trial is missing, Alba's first.
  2. A step has a mark that no fitting pair has there.
  3. A step is blank, and all fitting pairs agree on it.
  4. An order tells two fitting pairs apart. It's the one with the fewest changes of knitter, and
     then the first alphabetically.
  5. No trial can tell any more.
- **A hint counts once,** and stays until the notebook, marks, peeks or scarf change, or the routines
  are found. The count is saved with the scarf, and "Start over" clears it.
- **Watch my theory** plays a notebook trial as a theory with no blanks would, and points out the
  first difference from the real result. It records nothing. It ends when a mark or the scarf changes,
  on a peek or a check, or when another trial is started or shown.

## Going on to another scarf

A verdict's link goes to the first later handmade scarf that isn't mended, and otherwise where the
basket button does. Mended means reliable or better. The link says "On to the basket" just when it
leads from a handmade scarf to a basket one, and otherwise "Next scarf". The numbered buttons and
addresses open any scarf.

## Screens, text and contrast

- **What's watched is in view.** "Watch it" and "Watch my theory" bring the counter, the thought
  bubbles and the scarf wholly onto the screen, down to 667 by 375, and dismiss any toast. The room
  is never taller than the screen.
- **The page doesn't scroll sideways** from 360 wide with a font of up to 24 px, or from 320 with the
  usual one. Each control is whole and inside its panel, the text stays large, and each thread joins
  its own two steps.
- **In a contrast theme,** a mark is filled in, the focus is a ring inside one step, and a hint is a
  dashed line round the row. The Move buttons have a heavy border, which dims when they're unavailable.

## The rules, and what's proved

These are proved of the functions in rules/, whenever they give an answer. That the page calls them
with the right things, and shows and saves what they answer, is only tested.

- **Every trial starts from its puzzle's count, and the steps do what's said above.** The final count
  is what the last writer had in mind, or else the starting count. Each knit adds one stripe, with
  its knitter's number. No row or count is higher than the starting count plus the trial's steps
  that add. (trials.stet)
- **Each knitter keeps their own step order.** Each turn goes to the knitter who was chosen, who takes
  the next step of their routine, until it runs out. (trials.stet)
- **Every interleaving is checked.** The list of orders has each complete order once, and nothing
  else. A routine's type limits it to eight steps. (orders.stet, knitters.stet)
- **The wanted scarf** has the pattern's knitters, and rows that carry on from the starting count with
  no gap or repeat. Its count is its last row. (puzzles.stet)
- **A basket scarf goes wrong as it stands, and has a perfect repair that a player can enter,** with
  steps that exist and one waiting point to a step. That's checked each time that a scarf is made,
  and the search goes on until one passes. What's proved is that the check means this.
  (pattern_book.stet, puzzles.stet)
- **The basket button offers another scarf from 9 on that isn't mended,** if there is one. Finding
  which are saved as mended is only tested. (pattern_book.stet)
- **While a later scarf is still to do, a verdict's link goes to the first such one.** With no later
  handmade one to do, it agrees with the basket button. Finding which are mended, and the link's
  words, are only tested. (pattern_book.stet)
- **A theory is judged by what can be seen.** One with no blanks passes just when it gives the true
  stripes and count in every order. Otherwise, an order that it gets wrong is found, and is then in
  the notebook. Before that check, the page looks for a notebook trial that the theory gets wrong,
  and that search is only tested. (theories.stet, workbook.stet)
- **A failed repair comes with a real example.** The waiting points allow that order, and it either
  misses the wanted scarf and count, or leaves both knitters waiting. (repairs.stet, waits.stet)
- **A repair that passes can't go wrong.** Every allowed order knits the wanted scarf, and somebody
  can always move until it's finished. If it's called perfect, it allows every order that would come
  out right, and if it isn't, its example is such an order that it forbids. (repairs.stet,
  workbook.stet)
- **The player can't choose an order that the waiting points forbid.** A move is offered just when its
  knitter has a step left, and every turn up to and including it is allowed. A reliable repair's
  example is forbidden on purpose, and can still be watched or stepped through. (waits.stet,
  workbook.stet)
- **Finishing a knitter adds only their turns, and keeps those already taken.** It goes on for just
  as long as that knitter may move. So it never passes a waiting point, and if there are none it
  ends at their last step. (waits.stet, workbook.stet)
- **Progress always fits its puzzle,** whether it's new, read back or changed. Each waiting point names
  steps that exist, and no step has two. The notebook has only finished orders, each once, and every
  revealed step is right. Saved progress is used if it fits, and otherwise the scarf starts blank.
  (progress.stet, workbook.stet)
- **A peek reveals a routine as far as its first blank or wrong step,** or all of it if there's none.
  It corrects that step alone, and counts as one peek. A revealed step can't be marked again.
  (workbook.stet)
- **A result is earned, and the best one is kept.** Only a theory or a repair that passes raises it,
  and a repair counts only once the routines are found. No trial, mark, peek, hint, waiting point or
  check lowers it. "Start over" does clear it, and a result that's read from a save isn't checked
  again. (workbook.stet)
- **The routines stay secret until they're found.** The rules tell only their lengths, the stripes and
  count of a finished order, and what a peek or a check of a theory shows. Checking a repair would
  tell more, and it's only tested that the page doesn't offer that sooner. The proof goes by the
  methods listed in `keeps_routines_secret` and `help_keeps_routines_secret`, so add any new one
  there. (workbook.stet)
- **The total is exact.** It counts each pair that fits once, and nothing else. There's a total just
  when the notebook has both uninterrupted trials. The true routines always fit. (clues.stet,
  solos.stet, workbook.stet)
- **A hint is the first of the five that applies,** with its ties broken as above. A right mark is
  never ruled out. A suggested trial is a complete order that isn't in the notebook, and recording one
  from rule 4 lowers the total. Taking a hint adds one to the count, and changes no mark, trial, peek
  or result. (hints.stet, orders.stet, workbook.stet)
- **The help gives nothing away.** Two unsolved scarves with the same starting count, notebook
  results, revealed steps and marks get the same total, the same hint, and the same theory to watch.
  (workbook.stet)
- **Watching a theory points out its first difference from the real scarf,** looking at the stripes
  before the count. It finds none just when they agree. (theories.stet)

Two more rules cover all of the page's handlers, and rest on Stet's experimental model of a page.
Saved progress is written only by `game.change` and by "Start over" (`game.forget`), and "Start over"
erases nothing until the player has said yes to a question (app.stet). That it erases just the scarf
that it asked about is only tested. The compiler also checks that only state/game.stet fetches a
puzzle or opens its progress (package.stet).

## What's only tested

- **That a number always gives the same puzzle, and that the search for it ends.**
  test/every_scarf.stet makes all 9,999 and compares their counts, routines and patterns with the
  first version's. It runs as native code, and one number is also read back from the page.
- That each handmade puzzle goes wrong as it stands, has a perfect repair that can be entered, and
  shows up any one wrong step.
- That the words for a spoiled scarf are the right ones. It's proved that there are some just when
  it's spoiled.
- **Saving.** That `game.change` opens the newest progress and saves it under the right number, even
  in a tab that hasn't heard of another's save, and that damage to one scarf's entry spares the rest.
- **That the page plays by the waiting points.** One reliable repair is played at random, with its
  example, Move, Finish, Undo and Redo, and must never go wrong.
- **That the page takes the turns that a finish works out,** and shows and records them as it does the
  Move buttons'. Two tabs are played at random, one with Finish and one without, and compared after
  each press. Also what's left to redo, that a finish stops a replay, and the focus.
- **That the page draws nothing secret.** Two scarves that differ only in their routines are played
  side by side, through every position, and their words, labels and steps' icons are compared. So are
  their totals, hints and watched theories.
- **When a hint or a watched theory comes and goes,** that a hint is counted just once, and that
  watching saves nothing. That progress from before there were hints still opens.
- **That what's watched stays in view,** with no toast over it, for each verdict and for a theory, on
  screens from 320 by 568 to 1920 by 375.
- **High contrast, large text and other keyboards.** Stet's test tabs can't set these, so scripts
  drive Chromium. test/high_contrast.py compares pixels in a light and a dark theme, for the marks,
  the buttons, and the states that the views turn on and off. test/large_text.py measures each kind of
  screen of scarf 8, at about 25 widths with fonts of 16, 20 and 24 px. test/keyboards.py presses keys
  as other layouts send them. To run one alone, use `stet build`, and then
  `SITE=site/tmp/site test/keyboards.py`.
- The rest of the page: that it passes the right things to the rules, and shows the right words,
  figures and drawings.

The judge, the total and the hints are also compared with slow models.

The themes, phones and keyboards are Chromium's emulations. The real ones can only be checked by hand,
and haven't been. On Windows, turn on a contrast theme, mark a step and finish Alba. On a phone, set
the browser's font to 24 px, play scarf 8, and press "Watch it" with the phone sideways. With a
Russian layout, press the A key.

Speed is only measured by hand. On scarf 8 in Chromium, a hint took up to 0.3 s and a new total about
0.05 s. No scarf has more than its 11,881 pairs. A mark, or a move that doesn't finish a new trial,
doesn't count them again.

## Choices that the brief left open

- A pattern says who knits each row, so a scarf with the right numbers by the wrong knitters is
  spoiled. So is a good scarf with the wrong final count.
- The player is told how many steps each routine has. A knitter remembers 0 before their first read.
- A step has at most one waiting point, and a new one replaces it. Changing them restarts the trial.
- A reliable repair's example goes past a waiting point. From there it can be watched, or stepped
  through with Undo and Redo, but the player can't choose who moves.
- If a repair can both spoil the scarf and leave the knitters waiting, the waiting is shown first.
- The notebook lists an order once, and a scarf keeps its best result until you start it over.
- Only the count of hints is saved, so a reload clears the hint that's showing, and asking again counts
  again. "Start over" clears it too. "Run it" jumps to the end of its trial.
- A watched theory plays by itself at first, and shows each knitter's 0 from the start. The trial in
  progress is kept for when the player leaves. Meanwhile A and B do nothing, with or without Shift, U
  and R step, and Escape leaves.
- The routines are in the page's script, so they're secret only from someone who doesn't look.
- A scarf whose saved progress doesn't fit, or can't be read, starts afresh, and the others keep
  theirs. If the saved text as a whole can't be read, they all do. The player isn't told.
- A saved result is believed. Someone who edits it by hand can award themselves a rosette, and the
  basket passes over a scarf that's saved as mended, even if that progress no longer fits. A
  verdict's link does too, but not for a handmade scarf, whose button shows that it has started afresh.
- If two tabs save within a few milliseconds, one change can be lost, even on different scarves.
- Changing the habits, the generator or what counts as fair would change the scarves from 9 on, and
  the tests refuse that. Give new scarves new numbers.

## Stet's parts

The page uses the starter's look, icons, tabs, dialog, toasts, tooltips and shortcuts. It leaves two
that might have fitted.

- **extra/sortable.** An order can't be rearranged freely, since a knitter's own steps stay in
  sequence, and a theory can repeat or leave out any kind of step.
- **extra/data_table.** The notebook is a list of drawings in the order that they were made, with
  nothing to sort, search or select.
