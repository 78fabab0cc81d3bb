// The second half of a puzzle, in which the player adds waiting points.
import ../rules/knitters { Knitter }
import ../rules/waits { Wait, with_wait }
import ./game

// A waiting point takes two picks. This is the first: the step that is to wait.
pub var picked: (Knitter, Size)? = none

task forget_pick {
  restart on game.number, game.stage

  cancel_pick()
}

pub fn pick(knitter: Knitter, index: Size) {
  if @picked is some((waiter, step)) and waiter != knitter {
    wait = Wait { waiter, step, until: index }
    game.change(it => it.waits = with_wait(it.waits, wait))
    cancel_pick()
  } else if @picked == (knitter, index) {
    cancel_pick()
  } else {
    @picked = (knitter, index)
  }
}

pub fn cancel_pick() { @picked = none }

pub fn remove(wait: Wait) { game.change(it => it.waits.retain(other => other != wait)) }
