// Which hint to give. It's chosen from the clues and the marks, and never from the true routines.
import ./clues { Clues }
import ./knitters { Knitter, Pair, Routine }
import ./orders { interleavings, simplest_where }
import ./theories { Theory }
import ./trials { Order }

// A hint about a step names it, counting from 0, and has no room to say what it is.
pub type Hint =
  | missing_trial(Order)
  | ruled_out(Knitter, Size)
  | deducible(Knitter, Size)
  | telling_trial(Order)
  | nothing_more

pub fn Hint.suggested_order(self) -> Order? {
  if self is :missing_trial(order) | :telling_trial(order) { order } else { none }
}

pub fn Hint.named_step(self) -> (Knitter, Size)? {
  if self is :ruled_out(knitter, index) | :deducible(knitter, index) {
    (knitter, index)
  } else {
    none
  }
}

pub fn next_hint(clues: Clues, theory: Theory) -> Hint {
  require theory.alba.size == clues.lengths.alba and theory.basil.size == clues.lengths.basil

  pairs = clues.fitting_pairs() else {
    alba_first = clues.uninterrupted(:alba)
    if clues.outcome_of(alba_first) is none { return :missing_trial(alba_first) }
    return :missing_trial(clues.uninterrupted(:basil))
  }

  for knitter in Knitter.all {
    for index, mark in theory.of(knitter) {
      if mark is some(step) and pairs.all(pair => pair.of(knitter)[index] != step) {
        return :ruled_out(knitter, index)
      }
    }
  }

  for knitter in Knitter.all {
    for index, mark in theory.of(knitter) {
      if mark is none and agree_on_step(pairs, knitter, index) { return :deducible(knitter, index) }
    }
  }

  orders = interleavings(clues.lengths.alba, clues.lengths.basil)
  :telling_trial(
    simplest_where(orders, order => tells_apart(order, pairs, clues)) else return :nothing_more
  )
}

fn agree_on_step(pairs: [Pair<Routine>], knitter: Knitter, index: Size) -> Bool {
  pairs.all(pair => pair.of(knitter)[index] == pairs[0].of(knitter)[index])
}

fn tells_apart(order: [Knitter], pairs: [Pair<Routine>], clues: Clues) -> Bool {
  first = clues.prediction(pairs.first() else return false, order)
  pairs.any(pair => clues.prediction(pair, order) != first)
}
