// "Watch my theory": a notebook trial, played as the player's theory would have it. It's kept apart
// from the trial in progress, which is still there afterward.
import ../rules/trials { Outcome, Setup }
import ./game
import ./playback { playback }

pub data Rehearsal {
  number: Int,  // The trial's number in the notebook.
  real: Outcome,
  supposed: Setup,
}

pub var current: Rehearsal? = none
pub live is_on = @current is not none
pub live turns = playback()

// A check ends it too, since that either shows a trial or finds the routines.
task follow_theory {
  restart on game.number, game.progress.theory, game.progress.peeks, game.is_deduced

  end()
}

pub fn begin(number: Int) {
  supposed = game.workbook.supposed() else return
  order = game.progress.trials[number - 1]
  real = game.workbook.outcome(order) else panic("the notebook has only finished trials")
  @current = Rehearsal { number, real, supposed }
  @turns.replay(order)
}

pub fn end() {
  @turns.pause()
  @current = none
}
