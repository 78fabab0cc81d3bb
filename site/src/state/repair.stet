// The second half of a puzzle, in which the player adds waiting points.
import ../rules/knitters { StepId }
import ../rules/orders { all_orders }
import ../rules/repairs { Verdict }
import ../rules/trials { Order }
import ../rules/waits { Wait, obeys }
import ./game
import ./stage
import ./trial

pub live orders: List<Order> = if stage.open_setup is some(setup) { all_orders(setup) } else { [] }
pub live allowed_orders = @orders.filter(order => obeys(order, stage.waits))

// A waiting point takes two picks. This is the first: the step that is to wait.
pub var picked: StepId? = none

task forget_pick {
  restart on game.number, stage.current

  cancel_pick()
}

pub fn pick(step: StepId) {
  if @picked is some(first) and first.knitter != step.knitter {
    wait = Wait { waiter: first.knitter, step: first.index, until: step.index }
    game.change(it => it.add_wait(wait))
    cancel_pick()
  } else if @picked == step {
    cancel_pick()
  } else {
    @picked = step
  }
}

pub fn cancel_pick() { @picked = none }

pub fn remove(wait: Wait) { game.change(it => it.remove_wait(wait)) }

pub var verdict: Verdict? = none

task forget_verdict {
  restart on game.number, stage.current, stage.waits

  @verdict = none
}

pub fn check() {
  found = game.change(it => it.check_repair())
  if found is :stuck(order) | :spoiled(order) { trial.show(order) }

  // The knitters celebrate a sound repair by knitting the scarf.
  if found is :reliable(_) | :perfect and @allowed_orders.last() is some(order) {
    trial.turns.replay(order, pace: 150ms)
  }

  @verdict = found
  Window.scroll_into_view("verdict")
}
