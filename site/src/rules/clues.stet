// What the player has seen of a puzzle, and the pairs of routines that would explain it.
import ./knitters { Knitter, Pair, Routine, Step, max_steps }
import ./orders { uninterrupted_order }
import ./solos { alone, one_after_the_other, rows_by, rows_of, solo_count, solo_rows }
import ./trials { Count, Order, Outcome, Setup, as_pairs, count_after, moves_in, stripes_after }

pub type Length = Size where it <= max_steps

pub data Observation { order: Order, outcome: Outcome }

// Nothing here is secret, so nothing that's worked out from it can be.
pub data Clues {
  start: Count,
  lengths: Pair<Length>,
  revealed: Pair<List<Step>>,  // The first steps of each routine.
  trials: List<Observation>,
}

// Whether a pair of routines could be the true one, for all that the player has seen.
pub spec fn fits(pair: Pair<Routine>, clues: Clues) -> Bool {
  has_right_shape(pair, clues)
    and every seen in clues.trials { clues.would_give(pair, seen.order) == figures(seen.outcome) }
}

spec fn has_right_shape(pair: Pair<Routine>, clues: Clues) -> Bool {
  pair.alba.size == clues.lengths.alba
    and pair.basil.size == clues.lengths.basil
    and clues.revealed.alba.is_prefix_of(pair.alba)
    and clues.revealed.basil.is_prefix_of(pair.basil)
}

// The stripes and the count that a pair of routines would give, by what the steps mean.
pub spec fn Clues.would_give(
  self,
  routines: Pair<Routine>,
  order: [Knitter],
) -> ([(Knitter, Int)], Int) {
  moves = moves_in(Setup { start: @start, routines }, order)
  (stripes_after(@start, moves), count_after(@start, moves))
}

pub spec fn figures(outcome: Outcome) -> ([(Knitter, Int)], Int) {
  (as_pairs(outcome.stripes), outcome.count)
}

// Outcomes can be compared by their figures.
pub proof fn figures_say_it_all(one: Outcome, other: Outcome) {
  about figures(one), figures(other)
  claim (figures(one) == figures(other)) == (one == other)
}

pub fn Clues.prediction(self, routines: Pair<Routine>, order: [Knitter]) -> Outcome {
  claim figures(result) == @would_give(routines, order)

  Setup { start: @start, routines }.outcome(order)
}

pub spec fn Clues.is_complete(self, order: [Knitter]) -> Bool {
  order.count_of(:alba) == @lengths.alba and order.count_of(:basil) == @lengths.basil
}

pub spec fn Clues.has_tried(self, order: [Knitter]) -> Bool {
  any seen in @trials { seen.order == order }
}

pub fn Clues.uninterrupted(self, first: Knitter) -> Order {
  claim @is_complete(result)
  claim every turn, knitter in result { (knitter == first) == (turn < @lengths.of(first)) }

  uninterrupted_order(first, Pair { alba: @lengths.alba, basil: @lengths.basil })
}

pub fn Clues.outcome_of(self, order: [Knitter]) -> Outcome? {
  claim (result is not none) == @has_tried(order)
  claim if result is some(outcome) { @trials.has(Observation { order, outcome }) }

  @trials.first_where(seen => seen.order == order)?.outcome
}

// Every pair that fits, or none while an uninterrupted trial is missing. There are billions of
// pairs, but those two trials narrow each knitter's routines down to a hundred or so.
pub fn Clues.fitting_pairs(self) -> List<Pair<Routine>>? {
  claim (result is not none)
    == (@has_tried(@uninterrupted(:alba)) and @has_tried(@uninterrupted(:basil)))
  claim if result is some(pairs) {
    every pair: Pair<Routine> { pairs.has(pair) == fits(pair, self) }
  }

  claim if result is some(pairs) { pairs.all_distinct(pair => pair) }

  led_by = Pair {
    alba: try @outcome_of(@uninterrupted(:alba)),
    basil: try @outcome_of(@uninterrupted(:basil)),
  }

  @candidates(led_by).filter(pair => @explains_trials(pair))
}

fn Clues.explains_trials(self, pair: Pair<Routine>) -> Bool {
  claim result == every seen in @trials { @would_give(pair, seen.order) == figures(seen.outcome) }

  @trials.all(seen => @prediction(pair, seen.order) == seen.outcome)
}

// Pairs that agree with the revealed steps, among them all that give both uninterrupted trials.
fn Clues.candidates(self, led_by: Pair<Outcome>) -> List<Pair<Routine>> {
  claim every pair in result { has_right_shape(pair, self) }
  claim every pair: Pair<Routine> {
    if has_right_shape(pair, self)
        and @would_give(pair, @uninterrupted(:alba)) == figures(led_by.alba)
        and @would_give(pair, @uninterrupted(:basil)) == figures(led_by.basil) {
      result.has(pair)
    }
  }

  claim result.all_distinct(pair => pair)

  leaders = Pair { alba: @leaders(:alba, led_by.alba), basil: @leaders(:basil, led_by.basil) }
  albas = followers(leaders.alba, :alba, led_by.basil, @counts_left_by(leaders.basil))
  basils = followers(leaders.basil, :basil, led_by.alba, @counts_left_by(leaders.alba))
  prove every pair: Pair<Routine> {
    if has_right_shape(pair, self)
        and @would_give(pair, @uninterrupted(:alba)) == figures(led_by.alba)
        and @would_give(pair, @uninterrupted(:basil)) == figures(led_by.basil) {
      albas.has(pair.alba) and basils.has(pair.basil)
    }
  } by {
    setup = Setup { start: @start, routines: pair }
    one_after_the_other(setup, :alba, @uninterrupted(:alba))
    one_after_the_other(setup, :basil, @uninterrupted(:basil))
    prove leaders.alba.has(pair.alba) and leaders.basil.has(pair.basil)
  }

  pairs_of(albas, basils)
}

// The routines that knit a knitter's rows of the trial in which they went first.
fn Clues.leaders(self, knitter: Knitter, seen: Outcome) -> List<Routine> {
  claim every routine: Routine {
    result.has(routine)
      == (routine.size == @lengths.of(knitter)
        and @revealed.of(knitter).is_prefix_of(routine)
        and solo_rows(routine, @start) == rows_of(knitter, as_pairs(seen.stripes)))
  }

  claim result.all_distinct(routine => routine)

  rows = rows_by(knitter, seen.stripes)
  beginnings(@lengths.of(knitter), @start, rows).filter(routine => {
    routine.starts_with(@revealed.of(knitter)) and alone(routine, @start).rows == rows
  })
}

// The routines of a length that knit some or all of these rows, in order, and no others.
fn beginnings(length: Length, start: Count, rows: [Count]) -> List<Routine> {
  claim every routine: Routine {
    result.has(routine) == (routine.size == length and solo_rows(routine, start).is_prefix_of(rows))
  }

  claim result.all_distinct(routine => routine)

  if length == 0 { return [[]] }
  longer_by_one(beginnings(length - 1, start, rows)).filter(routine => {
    routine.last() != :knit or rows.starts_with(alone(routine, start).rows)
  })
}

fn longer_by_one(routines: [Routine]) -> List<Routine> {
  proved require every routine in routines { routine.size < max_steps }
  claim every routine: Routine {
    result.has(routine) == (routine.size > 0 and routines.has(routine[..routine.size - 1]))
  }

  claim if routines.all_distinct(routine => routine) { result.all_distinct(routine => routine) }

  routines.flat_map(routine => Step.all.map(step => routine + [step]))
}

fn Clues.counts_left_by(self, routines: [Routine]) -> Set<Count> {
  claim every routine in routines {
    any count in result { count == solo_count(routine, @start) }
  }

  Set.of(routines.map(routine => alone(routine, @start).count))
}

// The routines that can finish the trial in which the knitter went second, from one of these
// counts.
fn followers(
  routines: [Routine],
  knitter: Knitter,
  seen: Outcome,
  counts: Set<Count>,
) -> List<Routine> {
  claim every routine in result { routines.has(routine) }
  claim every routine in routines {
    every count in counts {
      if solo_rows(routine, count) == rows_of(knitter, as_pairs(seen.stripes))
          and solo_count(routine, count) == seen.count {
        result.has(routine)
      }
    }
  }

  claim if routines.all_distinct(routine => routine) { result.all_distinct(routine => routine) }

  rows = rows_by(knitter, seen.stripes)
  routines.filter(routine => counts.any(count => {
    solo = alone(routine, count)
    solo.rows == rows and solo.count == seen.count
  }))
}

fn pairs_of(albas: [Routine], basils: [Routine]) -> List<Pair<Routine>> {
  claim every pair: Pair<Routine> {
    result.has(pair) == (albas.has(pair.alba) and basils.has(pair.basil))
  }

  claim if albas.all_distinct(routine => routine) and basils.all_distinct(routine => routine) {
    result.all_distinct(pair => pair)
  }

  albas.flat_map(alba => basils.map(basil => Pair { alba, basil }))
}
