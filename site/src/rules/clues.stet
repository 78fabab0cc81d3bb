// What the player has seen of a puzzle, and the pairs of routines that would explain it.
import ./knitters { Knitter, Pair, Routine, Step, max_steps }
import ./trials { Count, Order, Outcome, Setup, alone, rows_by }

pub type Length = Size where it <= max_steps

pub data Observation { order: Order, outcome: Outcome }

// Nothing here is secret, so nothing that's worked out from it can be.
pub data Clues {
  start: Count,
  lengths: Pair<Length>,
  revealed: Pair<List<Step>>,  // The first steps of each routine.
  trials: List<Observation>,
}

// Whether a pair of routines could be the true one, for all that the player has seen.
pub spec fn fits(pair: Pair<Routine>, clues: Clues) -> Bool {
  pair.alba.size == clues.lengths.alba
    and pair.basil.size == clues.lengths.basil
    and clues.revealed.alba.is_prefix_of(pair.alba)
    and clues.revealed.basil.is_prefix_of(pair.basil)
    and every seen in clues.trials { clues.prediction(pair, seen.order) == seen.outcome }
}

pub fn Clues.prediction(self, routines: Pair<Routine>, order: [Knitter]) -> Outcome {
  Setup { start: @start, routines }.outcome(order)
}

// The order in which one knitter finishes before the other begins.
pub fn Clues.uninterrupted(self, first: Knitter) -> Order {
  List.filled(@lengths.of(first), first) + List.filled(@lengths.of(first.other()), first.other())
}

pub fn Clues.outcome_of(self, order: [Knitter]) -> Outcome? {
  @trials.first_where(seen => seen.order == order)?.outcome
}

// Every pair that fits, or none while an uninterrupted trial is missing. There are billions of
// pairs, but those two trials narrow each knitter's routines down to a hundred or so.
pub fn Clues.fitting_pairs(self) -> List<Pair<Routine>>? {
  led_by = Pair {
    alba: try @outcome_of(@uninterrupted(:alba)),
    basil: try @outcome_of(@uninterrupted(:basil)),
  }

  leaders = Pair { alba: @leaders(:alba, led_by.alba), basil: @leaders(:basil, led_by.basil) }
  albas = followers(leaders.alba, :alba, led_by.basil, @counts_left_by(leaders.basil))
  basils = followers(leaders.basil, :basil, led_by.alba, @counts_left_by(leaders.alba))
  pairs_of(albas, basils).filter(pair => {
    @trials.all(seen => @prediction(pair, seen.order) == seen.outcome)
  })
}

// The routines that knit a knitter's rows of the trial in which they went first.
fn Clues.leaders(self, knitter: Knitter, seen: Outcome) -> List<Routine> {
  rows = rows_by(knitter, seen.stripes)
  beginnings(@lengths.of(knitter), @start, rows).filter(routine => {
    routine.starts_with(@revealed.of(knitter)) and alone(routine, @start).rows == rows
  })
}

// The routines of a length that knit some or all of these rows, in order, and no others.
fn beginnings(length: Length, start: Count, rows: [Count]) -> List<Routine> {
  if length == 0 { return [[]] }
  var found = List<Routine>()
  for shorter in beginnings(length - 1, start, rows) {
    for step in Step.all {
      longer = shorter + [step]
      if step != :knit or rows.starts_with(alone(longer, start).rows) { found.push(longer) }
    }
  }

  found
}

fn Clues.counts_left_by(self, routines: [Routine]) -> Set<Count> {
  Set.of(routines.map(routine => alone(routine, @start).count))
}

// The routines that can finish the trial in which the knitter went second, from one of these
// counts.
fn followers(
  routines: [Routine],
  knitter: Knitter,
  seen: Outcome,
  counts: Set<Count>,
) -> List<Routine> {
  rows = rows_by(knitter, seen.stripes)
  routines.filter(routine => counts.any(count => {
    solo = alone(routine, count)
    solo.rows == rows and solo.count == seen.count
  }))
}

fn pairs_of(albas: [Routine], basils: [Routine]) -> List<Pair<Routine>> {
  albas.flat_map(alba => basils.map(basil => Pair { alba, basil }))
}
