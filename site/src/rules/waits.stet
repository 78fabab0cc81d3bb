// Waiting points, and the orders that they leave possible.
import json { Json }
import ./knitters { Knitter, Pair }
import ./trials { Order, Setup, turns_of }

// `waiter` doesn't take their step `step` until the other knitter has finished their step `until`.
// Both are counted from 0.
pub data Wait { waiter: Knitter, step: Size, until: Size }
pub Wait is Json

// Whether both of the steps that it names exist.
pub fn Wait.fits(self, setup: Setup) -> Bool {
  @step < setup.length(@waiter) and @until < setup.length(@waiter.other())
}

// Whether a player could have entered these: each names steps that exist, and no step has two.
pub fn can_be_entered(waits: [Wait], setup: Setup) -> Bool {
  claim result == every i, wait in waits {
    wait.step < setup.routines.of(wait.waiter).size
      and wait.until < setup.routines.of(wait.waiter.other()).size
      and every earlier in waits[..i] { earlier.waiter != wait.waiter or earlier.step != wait.step }
  }

  for i, wait in waits {
    if not wait.fits(setup) or waits[..i].any(earlier => earlier.shares_step(wait)) { return false }
  }

  true
}

fn Wait.shares_step(self, other: Wait) -> Bool { @waiter == other.waiter and @step == other.step }

// How many steps each knitter has finished.
pub type Position = Pair<Size>

pub fn position_after(order: [Knitter]) -> Position {
  Pair { alba: turns_of(:alba, order), basil: turns_of(:basil, order) }
}

pub fn Wait.is_holding(self, position: Position) -> Bool {
  position.of(@waiter) == @step and position.of(@waiter.other()) <= @until
}

pub fn is_waiting(knitter: Knitter, position: Position, waits: [Wait]) -> Bool {
  waits.any(wait => wait.waiter == knitter and wait.is_holding(position))
}

pub fn are_both_waiting(position: Position, waits: [Wait]) -> Bool {
  is_waiting(:alba, position, waits) and is_waiting(:basil, position, waits)
}

// Whether nobody in this order moves while they should be waiting.
pub fn obeys(order: [Knitter], waits: [Wait]) -> Bool {
  claim result == every turn in 0..order.size {
    every wait in waits {
      if order[turn] == wait.waiter and order[..turn].count_of(wait.waiter) == wait.step {
        order[..turn].count_of(wait.waiter.other()) > wait.until
      }
    }
  }

  for turn, knitter in order {
    if is_waiting(knitter, position_after(order[..turn]), waits) { return false }
  }

  true
}

// Whether a knitter may have the next turn.
pub fn can_move(knitter: Knitter, order: [Knitter], setup: Setup, waits: [Wait]) -> Bool {
  // The player can play just those orders that the judge tries, whatever order they start from.
  claim every next: Order {
    if next == order + [knitter] {
      result == (next.count_of(knitter) <= setup.length(knitter) and obeys(next, waits))
    }
  }

  obeys(order, waits)
    and not setup.has_finished(knitter, order)
    and not is_waiting(knitter, position_after(order), waits)
}

// The order once a knitter has gone on alone, to their last step or to a waiting point.
pub fn after_finishing(knitter: Knitter, order: [Knitter], setup: Setup, waits: [Wait]) -> Order {
  // It's what moving that knitter one step at a time comes to.
  claim order.is_prefix_of(result)
  claim every turn in order.size..result.size {
    result[turn] == knitter and can_move(knitter, result[..turn], setup, waits)
  }

  claim not can_move(knitter, result, setup, waits)

  // It's no way round a waiting point, and nothing else leaves a knitter short of their last step.
  claim if obeys(order, waits) { obeys(result, waits) } else { result == order }
  claim if waits.is_empty() {
    result.count_of(knitter) == max(order.count_of(knitter), setup.routines.of(knitter).size)
  }

  var longer: Order = order
  while can_move(knitter, longer, setup, waits) { longer.push(knitter) }
  longer
}

// Adds a waiting point, in place of any other at the same step.
pub fn with_wait(waits: [Wait], added: Wait) -> List<Wait> {
  claim every wait: Wait {
    result.has(wait)
      == if (wait.waiter, wait.step) == (added.waiter, added.step) {
        wait == added
      } else {
        waits.has(wait)
      }
  }

  claim every setup: Setup {
    if can_be_entered(waits, setup) and added.fits(setup) { can_be_entered(result, setup) }
  }

  waits.filter(wait => not wait.shares_step(added)) + [added]
}
