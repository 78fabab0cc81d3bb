// Which hint to give. It's chosen from the clues and the marks, and never from the true routines.
import ./clues { Clues, fits }
import ./knitters { Knitter, Pair, Routine, StepId }
import ./orders { interleavings, is_simpler, simplest_where }
import ./theories { Theory }
import ./trials { Order }

// A hint about a step only names it, and has no room to say what it is.
pub type Hint =
  | missing_trial(Order)
  | ruled_out(StepId)
  | deducible(StepId)
  | telling_trial(Order)
  | nothing_more

pub fn Hint.suggested_order(self) -> Order? {
  if self is :missing_trial(order) | :telling_trial(order) { order } else { none }
}

pub fn Hint.named_step(self) -> StepId? {
  if self is :ruled_out(step) | :deducible(step) { step } else { none }
}

pub spec fn is_ruled_out(step: StepId, theory: Theory, clues: Clues) -> Bool {
  StepId { knitter, index } = step
  theory.of(knitter).get(index) is some(some(mark)) and every pair: Pair<Routine> {
    if fits(pair, clues) { pair.of(knitter).get(index) != mark }
  }
}

pub spec fn is_deducible(step: StepId, theory: Theory, clues: Clues) -> Bool {
  StepId { knitter, index } = step
  theory.of(knitter).get(index) is some(none) and every one: Pair<Routine> {
    every other: Pair<Routine> {
      if fits(one, clues) and fits(other, clues) {
        one.of(knitter).get(index) == other.of(knitter).get(index)
      }
    }
  }
}

pub spec fn is_telling(order: Order, clues: Clues) -> Bool {
  clues.is_complete(order) and any one: Pair<Routine> {
    any other: Pair<Routine> {
      fits(one, clues)
        and fits(other, clues)
        and clues.would_give(one, order) != clues.would_give(other, order)
    }
  }
}

// Whether a hint is true, and says something worth saying.
pub spec fn applies(hint: Hint, theory: Theory, clues: Clues) -> Bool {
  match hint {
    :missing_trial(order) => (order == clues.uninterrupted(:alba)
        or order == clues.uninterrupted(:basil))
      and not clues.has_tried(order)
    :ruled_out(step) => is_ruled_out(step, theory, clues)
    :deducible(step) => is_deducible(step, theory, clues)
    :telling_trial(order) => is_telling(order, clues)
    :nothing_more => true
  }
}

spec fn rule_number(hint: Hint) -> Int {
  match hint {
    :missing_trial(_) => 1
    :ruled_out(_) => 2
    :deducible(_) => 3
    :telling_trial(_) => 4
    :nothing_more => 5
  }
}

// Whether one hint is to be given ahead of a different one, if both apply.
spec fn comes_before(one: Hint, other: Hint, clues: Clues) -> Bool {
  match (one, other) {
    (:missing_trial(order), :missing_trial(_)) => order == clues.uninterrupted(:alba)
    (:ruled_out(step), :ruled_out(later)) => is_no_later(step, later)
    (:deducible(step), :deducible(later)) => is_no_later(step, later)
    (:telling_trial(order), :telling_trial(later)) => is_simpler(order, later)
    else => rule_number(one) < rule_number(other)
  }
}

// Alba's steps come before Basil's, lowest first.
spec fn is_no_later(one: StepId, other: StepId) -> Bool {
  if one.knitter == other.knitter { one.index <= other.index } else { one.knitter == :alba }
}

pub fn next_hint(clues: Clues, theory: Theory) -> Hint {
  require theory.alba.size == clues.lengths.alba and theory.basil.size == clues.lengths.basil
  claim applies(result, theory, clues)
  claim every other: Hint {
    if applies(other, theory, clues) { other == result or comes_before(result, other, clues) }
  }

  pairs = clues.fitting_pairs() else {
    alba_first = clues.uninterrupted(:alba)
    if clues.outcome_of(alba_first) is none { return :missing_trial(alba_first) }
    return :missing_trial(clues.uninterrupted(:basil))
  }

  if first_ruled_out(theory, pairs, clues) is some(step) { return :ruled_out(step) }
  if first_deducible(theory, pairs, clues) is some(step) { return :deducible(step) }
  if simplest_telling(pairs, clues) is some(order) { :telling_trial(order) } else { :nothing_more }
}

spec fn are_those_that_fit(pairs: [Pair<Routine>], clues: Clues) -> Bool {
  every pair: Pair<Routine> { pairs.has(pair) == fits(pair, clues) }
}

fn first_ruled_out(theory: Theory, pairs: [Pair<Routine>], clues: Clues) -> StepId? {
  proved require are_those_that_fit(pairs, clues)
  claim if result is some(step) { is_ruled_out(step, theory, clues) }
  claim every later: StepId {
    if is_ruled_out(later, theory, clues) { result is some(step) and is_no_later(step, later) }
  }

  for knitter in Knitter.all {
    for index, mark in theory.of(knitter) {
      if mark is some(step) and pairs.all(pair => pair.of(knitter)[index] != step) {
        return StepId { knitter, index }
      }
    }
  }

  none
}

fn first_deducible(theory: Theory, pairs: [Pair<Routine>], clues: Clues) -> StepId? {
  proved require are_those_that_fit(pairs, clues)
  claim if result is some(step) { is_deducible(step, theory, clues) }
  claim every later: StepId {
    if is_deducible(later, theory, clues) { result is some(step) and is_no_later(step, later) }
  }

  for knitter in Knitter.all {
    for index, mark in theory.of(knitter) {
      if mark is none and agree_on_step(pairs, knitter, index) { return StepId { knitter, index } }
    }
  }

  none
}

fn simplest_telling(pairs: [Pair<Routine>], clues: Clues) -> Order? {
  proved require are_those_that_fit(pairs, clues)
  claim if result is some(order) { is_telling(order, clues) }
  claim every other: Order {
    if is_telling(other, clues) {
      result is some(order) and (order == other or is_simpler(order, other))
    }
  }

  orders = interleavings(clues.lengths.alba, clues.lengths.basil)
  simplest_where(orders, order => tells_apart(order, pairs, clues))
}

fn agree_on_step(pairs: [Pair<Routine>], knitter: Knitter, index: Size) -> Bool {
  claim result == every one in pairs {
    every other in pairs { one.of(knitter).get(index) == other.of(knitter).get(index) }
  }

  pairs.all(pair => pair.of(knitter)[index] == pairs[0].of(knitter)[index])
}

fn tells_apart(order: [Knitter], pairs: [Pair<Routine>], clues: Clues) -> Bool {
  claim result == any one in pairs {
    any other in pairs {
      clues.would_give(one, order) != clues.would_give(other, order)
    }
  }

  first = clues.prediction(pairs.first() else return false, order)
  pairs.any(pair => clues.prediction(pair, order) != first)
}
