# Two Knitters, One Counter

This is a puzzle game about race conditions, told in wool. Alba and Basil share a row counter, and
each follows a secret routine. Each routine works when it's left alone, but together they keep
spoiling their scarf. You work out what they're doing, and then make them wait for each other in the
right places.

## Start it and play it

The game is a web page written in Stet, whose pages are experimental. With Node 22.15 or later, run
this and open http://127.0.0.1:8080.

    stet run --watch

Scarf 1 opens. Its counter starts at 3, and its pattern asks for Alba's row 4 and then Basil's row 5.

1. **Run a trial.** Press "Move Alba" three times, then "Finish Basil", and then "Finish Alba". The
   page says "Row 4 is repeated. Row 5 is missing. The counter says 4, not 5." Basil must have read
   the counter before Alba wrote to it.
2. **Work out the routines.** Mark each knitter's four steps as Read, Add 1, Knit and Write, and press
   "Check my theory". The page says "That's it!", and opens "Mend the scarf".
3. **Mend the scarf.** Press Basil's step 1 and then Alba's step 4, so that he doesn't read until she
   has written. Press "Check every order". The page says "A perfect repair!", and you win the rosette.

`stet release` writes the site to site/dist, ready to be hosted. AGENTS.md says where the code is.

## The rules

### Trials

- A routine has up to eight steps, and you're told how many. A step **reads** the counter, **adds 1**
  to the number in mind, **knits** the row with that number, or **writes** it back. A knitter has 0 in
  mind to begin with.
- Every trial starts from the scarf's starting count. You choose who moves at each turn, and that
  knitter takes their next step. While you work out the routines, you see the stripes and the count
  only at the end, and the notebook lists each finished order once.
- A scarf is right when the pattern's knitters knit its rows, which carry on from the starting count
  with no gap or repeat, and the counter ends at the last row. Anything else is spoiled.
- Move is unavailable when the knitter has finished or is waiting, or the order has gone past a
  waiting point. In both halves of a puzzle, Finish is the same as pressing Move for as long as it's
  available. An unavailable Move or Finish does nothing, but keeps the focus.
- Undo and Redo go one step at a time, and undone turns last until a different one is taken. Taking
  or undoing a turn stops an order that's playing by itself.

### Working out the routines

Your marks are your theory. One with no blanks passes just when it gives the true stripes and count in
every order. Otherwise you're shown a trial that it gets wrong, which is one from the notebook if any
will do, and is added to the notebook if not.

Until the routines are found, there are four kinds of help. Only a peek uses anything secret. The
others go by the starting count, the lengths, the notebook's results, the revealed steps and the marks.

- **A peek** reveals a routine as far as its first blank or wrong step, or all of it if there's none.
  It corrects that step alone, and counts as one peek. A revealed step can't be marked again.
- **"What still fits"** is the total of the pairs of routines, however odd, that have the right
  lengths, agree with the revealed steps, and give every result in the notebook. The marks play no
  part. It shows once the notebook has both uninterrupted trials, in which one knitter finishes before
  the other begins.
- **A hint** is the first of these that applies. In 2 and 3, Alba's steps come before Basil's, lowest
  first.
  1. An uninterrupted trial is missing, Alba's first.
  2. A step has a mark that no fitting pair has there.
  3. A step is blank, and all fitting pairs agree on it.
  4. An order tells two fitting pairs apart. It's the one with the fewest changes of knitter, and then
     the first alphabetically.
  5. No trial can tell any more.

  "Run it" jumps to the end of a suggested trial. A hint counts once, and stays until the notebook,
  marks, peeks or scarf change, or the routines are found. Only the count is saved, so a reload clears
  the hint, and asking again counts again.
- **"Watch my theory"** plays a notebook trial as a theory with no blanks would, and points out the
  first difference from the real result, looking at the stripes before the count. It plays by itself
  at first, shows each knitter's 0 from the start, and records nothing. You can't choose who moves,
  and the trial in progress is kept for when you leave. It ends when a mark or the scarf changes, on
  a peek or a check, or when another trial is started or shown.

### Mending the scarf

The repair opens once the routines are found, and hides nothing. A waiting point holds a knitter
before a step until the other has finished one of theirs. A step has at most one, and a new one
replaces it. Changing them restarts the trial.

"Check every order" gives the first of these verdicts that applies. The first three come with an order
that you can watch.

1. An allowed order leaves both knitters waiting.
2. An allowed order spoils the scarf.
3. The repair is **reliable**, but forbids an order that would come out right. You can watch that
   order or step through it, but can't choose who moves once it has gone past a waiting point.
4. The repair is **perfect**, and wins the rosette.

A scarf is **mended** once it has had a reliable or perfect repair. It keeps its best result until you
press "Start over" and say yes, which forgets all of that scarf's progress and its hint.

### Choosing a scarf

- Scarves 1 to 8 are handmade, and those from 9 to 9999 are in the basket. Each goes wrong as it
  stands, and has a perfect repair that you can enter.
- A number always gives the same puzzle, so you can send a friend an address such as `?scarf=2027`.
  Basket scarves are made from their numbers, so changing the habits, the generator or what counts as
  fair would change them. New scarves need new numbers.
- The numbered buttons and addresses open any scarf. The basket button offers the next basket scarf
  that isn't mended, and starts again after the last.
- A verdict's link goes to the first later handmade scarf that isn't mended, and otherwise where the
  basket button does. It says "On to the basket" just when it leads from a handmade scarf to a basket
  one, and otherwise "Next scarf".

### Saving

- Progress is saved in the browser, and its tabs share it. If two tabs save within a few milliseconds,
  one change can be lost, even on different scarves.
- A scarf whose saved progress can't be read, or doesn't fit its puzzle, starts afresh, and the others
  keep theirs. If the saved text as a whole can't be read, they all do. You aren't told.
- A saved result is believed, so editing it by hand can award a rosette. The links pass over a basket
  scarf that's saved as mended even if its progress no longer fits, but they go by what a handmade
  scarf's button shows.
- The routines are in the page's script, so they're secret only from someone who doesn't look.

### Keys and screens

- A and B move Alba and Basil, and finish them with Shift. U undoes, R redoes, N starts a new trial,
  and ? opens the help. U and R also step through a watched theory. Escape leaves that, or drops a
  half-made waiting point.
- A key that types something outside ASCII counts as the letter at its place on a US keyboard, and any
  other key goes by what it types. So Alba is moved by "ф" on a Russian keyboard, and by "a" on a
  French one.
- "Watch it" and "Watch my theory" dismiss any toast, and bring the counter, the thought bubbles and
  the scarf wholly onto the screen, down to 667 by 375. The room is never taller than the screen.
- The page doesn't scroll sideways from 360 wide with a font of up to 24 px, or from 320 with the
  usual one. Each control is whole and inside its panel, the text stays large, and each thread joins
  its own two steps.
- In a contrast theme, a mark is filled in, the focus is a ring inside one step, and a hint is a dashed
  line round the row. The Move buttons have a heavy border, which dims when they're unavailable.

## How the rules are checked

    stet prove --thorough
    stet test --thorough --scripts    # needs Chromium, and Python 3.10 or later

### What's proved

These are proved of the functions in site/src/rules, whenever they give an answer.

- **Trials** follow the rules for steps and turns, and no number in one is higher than the starting
  count plus its steps that add. The right scarf is as described, and a spoiled one always gets some
  words. The list of orders has each complete order once, and nothing else.
- **Move and Finish** are offered just when the rules say, so neither passes a waiting point. A finish
  adds only that knitter's turns, and goes on for just as long as they may move.
- **A theory** passes just when it should, and a failed check puts an order that it gets wrong in the
  notebook. Watching one finds the first difference, and finds none just when the results agree.
- **A peek, the total and the choice of hint** follow their rules exactly. The true routines always
  fit, so a right mark is never ruled out. A suggested trial is complete and new, and one from rule 4
  lowers the total. Taking a hint adds one to the count, and changes nothing else.
- **The routines stay secret until they're found.** The rules tell only their lengths, the result of a
  finished order, and what a peek or a check of a theory shows. Two scarves that have shown the same
  things get the same total, hint and theory to watch. This covers the methods that
  workbook_proofs.stet lists.
- **A verdict's example** really shows what it's said to. After a repair passes, every allowed order
  knits the right scarf, and somebody can always move until it's finished. A perfect one allows every
  good order.
- **A result** rises only by a theory or a repair that passes, and a repair counts only once the
  routines are found. No trial, mark, peek, hint, waiting point or check lowers it.
- **Progress** always fits its puzzle. Waiting points name real steps, one to a step, the notebook has
  only finished orders, each once, and revealed steps are right. A save is used just when it fits.
- **A basket scarf** is checked each time that it's made, and the search goes on until one passes.
  What's proved is that passing means it goes wrong and has a perfect repair that can be entered.
- **The links** are proved given which scarves are mended. A verdict's goes to the first later scarf
  that's still to do, and the basket button to the first such one in the basket. Failing that, both
  offer another basket scarf that's still to do, if there is one.

Two more proofs cover all of the page's handlers, and rest on Stet's experimental model of a page.
Progress is written only by `game.change` and by "Start over", and "Start over" erases nothing until
you've said yes (app.stet). The compiler also checks that only state/game.stet fetches a puzzle or
opens its progress (package.stet).

### What's only tested

Everything else is only tested. That includes whether the page calls the rules with the right things,
and shows and saves what they answer. These are the main cases.

- test/every_scarf.stet makes all 9,999 scarves, which shows that each search ends and that no puzzle
  has changed since the first version. Each handmade scarf is tested to go wrong, to have a perfect
  repair, and to show up any one wrong step.
- Tests cover finding a notebook trial that a theory gets wrong, finding which scarves are mended, and
  the words for links and spoiled scarves. They also cover when a hint or a watched theory comes and
  goes, and that "Start over" erases just the scarf that it asked about.
- Saving is tested with damaged saves, saves from before there were hints, and a tab that hasn't heard
  of another's save.
- Two scarves that differ only in their routines are played side by side, and the page has to look the
  same for both. Checking a repair would give the routines away, and it's only tested that the page
  doesn't offer that sooner.
- Random play checks that nothing goes wrong after a reliable repair, and that the page treats Finish
  just as it does Move. The verdicts, the total and the hints are also compared with slow models.
- The rules for keys and screens are tested in Chromium. It emulates screens from 320 by 568 to 1920
  by 375, light and dark contrast themes, fonts of 16, 20 and 24 px, and other keyboard layouts.

### What can only be checked by hand

The page has been tried only in Chromium. Real contrast themes, phones and keyboards haven't been
checked. On Windows, turn on a contrast theme, mark a step and finish Alba. On a phone, set the
browser's font to 24 px, play scarf 8, and press "Watch it" with the phone sideways. With a Russian
layout, press the A key.

Speed is measured by hand. On scarf 8, a hint took up to 0.3 s and a new total about 0.05 s. No scarf
has more than its 11,881 pairs. A mark, or a move that doesn't finish a new trial, doesn't count them
again.

## Stet's parts

The page uses the starter's look, icons, tabs, dialog, toasts, tooltips and shortcuts. It leaves
extra/sortable, since a knitter's own steps can't be rearranged, and a theory can repeat or leave out
any kind of step. It leaves extra/data_table, since the notebook is a list of drawings with nothing to
sort, search or select.
