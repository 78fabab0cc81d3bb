// Help in reasoning from the notebook, for as long as the routines are secret.
import ../rules/hints { Hint }
import ../rules/progress { Progress }
import ./game

// The clues stay the same through a mark or a move, so those don't have the pairs counted again.
live clues = game.workbook.clues()

// How many pairs of routines fit, or none while an uninterrupted trial is missing.
pub live total: Size? = @clues.fitting_pairs()?.size

// A hint stays for as long as all this does, however many are taken in another tab.
live occasion = (game.number, Progress { ..game.progress, hints: 0 })

// Taking a hint can bring in another tab's progress, so a hint is kept with what it was given for.
var given: (Hint, (Int, Progress))? = none

pub live showing: Hint? = if @given is some((hint, then)) and then == @occasion {
  hint
} else {
  none
}

// A hint doesn't come back if a mark is put back, or the scarf is opened again.
task forget_stale_hint {
  restart on @occasion

  if @showing is none { forget() }
}

pub fn forget() { @given = none }

pub fn ask() {
  if @showing is not none { return }
  hint = game.change(it => it.take_hint()) else return
  @given = (hint, @occasion)
}
