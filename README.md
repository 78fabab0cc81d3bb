# Two Knitters, One Counter

A puzzle about race conditions, told in wool. Alba and Basil share a row counter, and each follows a
secret routine of four kinds of step: **read** the counter, **add 1** to the number in mind, **knit**
the row with that number, and **write** it back. Their scarf keeps coming out wrong.

1. **Run trials.** Choose who moves at each step, with the buttons or the A and B keys. You see the
   stripes and the count only at the end, and each trial goes in your notebook.
2. **Work out the routines.** Mark each step, and check your theory. A wrong one is answered with a
   trial that it can't explain. Peek if you're stuck.
3. **Mend the scarf.** Pick a step, and then the other knitter's step that it must wait for. A failed
   repair comes with an order that you can watch. A reliable one that forbids no good order wins the
   rosette.

There are eight handmade scarves. Those from 9 to 9999 are made from their numbers, so an address
such as `?scarf=2027` can be sent to a friend. Progress is saved in the browser.

It's written in Stet, whose pages are experimental. It has been tried only in Chromium.

    stet run --watch                  # serves the page, and needs Node 22.15 or later
    stet prove --thorough
    stet test --thorough --scripts    # a few of the tests need Chromium
    stet release                      # writes the site to site/dist

In site/src, rules/ has plain functions and their claims, state/ has the vars, and views/ draws.

## The rules, and what's proved

These are proved of the functions in rules/, for every call that returns.

- **A trial starts from its puzzle's count.** That's a whole number, and the counter holds it until
  somebody writes. (trials.stet)
- **Each knitter keeps their own step order.** Whatever the order of turns, the steps that a knitter
  is given are the start of their routine, one for each turn until it runs out. (trials.stet)
- **Every interleaving is checked.** The list of orders has each complete order, and nothing else.
  A routine's type limits it to eight steps. (orders.stet, knitters.stet)
- **A theory is judged by what can be seen.** It passes just when it gives the true stripes and count
  in every order. Otherwise, the order that's found is one that it gets wrong. (theories.stet)
- **A failed repair comes with a real example.** The waiting points allow that order, and it either
  misses the wanted scarf and count, or leaves both knitters waiting. (repairs.stet, waits.stet)
- **A repair that passes can't go wrong.** Every allowed order knits the wanted scarf, and somebody
  can always move until it's finished, so long as each waiting point names steps that exist. If it's
  called perfect, it allows every order that would come out right, and if it isn't, its example is
  such an order that it forbids. (repairs.stet)

## What's only tested

- Which stripes and count a run of steps produces, and which scarf a pattern asks for. The proofs
  about theories and repairs take both as given. The judge is also compared with a slow model.
- That no order is listed twice, which the tally of orders relies on.
- That the handmade puzzles go wrong as they stand, have a perfect repair, and show up any one wrong
  step. A generated puzzle is checked for a perfect repair each time that it's made. That the search
  for one ends is tested for each pattern, and not for every number.
- All of the page: that it passes the right things to the rules, hides a trial until its end, and
  shows the right words, figures and drawings. Saving, two tabs, the keys and a phone's width are
  tested too.

## Choices that the brief left open

- A pattern says who knits each row, so a scarf with the right numbers by the wrong knitters is
  spoiled. So is a good scarf with the wrong final count.
- The player is told how many steps each routine has. A knitter remembers 0 before their first read.
- A step has at most one waiting point, and a new one replaces it. Changing them restarts the trial.
- If a repair can both spoil the scarf and leave the knitters waiting, the waiting is shown first.
- The notebook lists an order once, and a scarf keeps its best result until you start it over.
- The routines are in the page's script, so they're secret only from someone who doesn't look.
- Changing the habits or the generator in pattern_book.stet changes the scarves from 9 on.

## Stet's parts

The page uses the starter's look, icons, tabs, dialog, toasts, tooltips and shortcuts. It leaves two
that might have fitted.

- **extra/sortable.** An order can't be rearranged freely, since a knitter's own steps stay in
  sequence, and a theory can repeat or leave out any kind of step.
- **extra/data_table.** The notebook is a list of drawings in the order that they were made, with
  nothing to sort, search or select.
