// The second half of a puzzle, in which the player adds waiting points.
import ../rules/knitters { Knitter }
import ../rules/orders { all_orders }
import ../rules/repairs { Verdict, judge }
import ../rules/waits { Wait, obeys, with_wait }
import ./game
import ./trial

pub live orders = all_orders(game.setup)
pub live allowed_orders = @orders.filter(order => obeys(order, game.waits))

// A waiting point takes two picks. This is the first: the step that is to wait.
pub var picked: (Knitter, Size)? = none

task forget_pick {
  restart on game.number, game.stage

  cancel_pick()
}

pub fn pick(knitter: Knitter, index: Size) {
  if @picked is some((waiter, step)) and waiter != knitter {
    wait = Wait { waiter, step, until: index }
    game.change(it => it.waits = with_wait(it.waits, wait))
    cancel_pick()
  } else if @picked == (knitter, index) {
    cancel_pick()
  } else {
    @picked = (knitter, index)
  }
}

pub fn cancel_pick() { @picked = none }

pub fn remove(wait: Wait) { game.change(it => it.waits.retain(other => other != wait)) }

pub var verdict: Verdict? = none

task forget_verdict {
  restart on game.number, game.stage, game.waits

  @verdict = none
}

pub fn check() {
  found = judge(game.setup, game.wanted, game.waits)
  match found {
    :stuck(order) | :spoiled(order) => trial.show(order)
    :reliable(_) => game.change(it => it.reach(:reliable))
    :perfect => game.change(it => it.reach(:perfect))
  }

  // The knitters celebrate a sound repair by knitting the scarf.
  if found is :reliable(_) | :perfect and @allowed_orders.last() is some(order) {
    trial.replay(order, pause: 150ms)
  }

  @verdict = found
  Window.scroll_into_view("verdict")
}
