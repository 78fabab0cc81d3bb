// The proofs that compare two Workbooks. They're part of that module, as they name its secrets.
part of workbook

// Change the secret routines for any others of the same lengths, and the player can tell only by
// the outcome of a finished trial. A new method that reads `setup` belongs in this list, or the
// next.
pub proof fn keeps_routines_secret(
  one: Workbook,
  other: Workbook,
  order: Order,
  knitter: Knitter,
  index: Size,
  waits: [Wait],
) {
  require one.progress == other.progress and one.progress.standing == :unsolved
  require one.setup.start == other.setup.start

  claim one.known_setup() == other.known_setup()
    and one.supposed() == other.supposed()
    and one.length(knitter) == other.length(knitter)
    and one.can_move(knitter, order, waits) == other.can_move(knitter, order, waits)
    and one.can_peek(knitter) == other.can_peek(knitter)
    and one.is_known(knitter, index) == other.is_known(knitter, index)

  claim one.after_finishing(knitter, order, waits) == other.after_finishing(knitter, order, waits)
  claim if not one.setup.is_complete(order) { one.outcome(order) == other.outcome(order) }

  // Both finishes stop at the first turn that can't be taken, so neither is longer.
  if one.after_finishing(knitter, order, waits) returns first
      and other.after_finishing(knitter, order, waits) returns second {
    shorter = min(first.size, second.size)
    prove first[..shorter] == second[..shorter]
    prove one.can_move(knitter, first[..shorter], waits) == (shorter < first.size)
    prove other.can_move(knitter, second[..shorter], waits) == (shorter < second.size)
    prove one.length(knitter) == other.length(knitter)
    prove first.size == second.size
  }
}

// Two scarves that have shown the player the same things get the same help, whatever their
// routines.
pub proof fn help_keeps_routines_secret(one: Workbook, other: Workbook) {
  require not one.is_deduced() and not other.is_deduced()
  require one.setup.start == other.setup.start
  require one.progress.theory == other.progress.theory
  require one.progress.revealed == other.progress.revealed
  require one.progress.trials == other.progress.trials
  require every order in one.progress.trials { one.outcome(order) == other.outcome(order) }

  claim one.clues() == other.clues()
  claim one.hint() == other.hint()
  claim one.supposed() == other.supposed()
}

// Running a trial that's suggested to tell pairs apart leaves fewer of them.
pub proof fn telling_trial_lowers_total(
  before: Workbook,
  after: Workbook,
  order: Order,
  were: List<Pair<Routine>>,
  left: List<Pair<Routine>>,
) {
  require before.hint() == :telling_trial(order)
  require after.setup == before.setup and after.progress.revealed == before.progress.revealed
  require after.progress.trials == before.progress.trials + [order]
  require before.clues().fitting_pairs() == some(were)
  require after.clues().fitting_pairs() == some(left)

  claim left.size < were.size

  (earlier, later) = (before.clues(), after.clues())
  prove is_telling(order, earlier)
  prove later.trials[..earlier.trials.size] == earlier.trials
  prove later.trials[earlier.trials.size].order == order
  prove later.revealed == earlier.revealed and later.lengths == earlier.lengths
  prove every pair in left { were.has(pair) }
  prove any pair in were { not left.has(pair) }

  pigeonhole(left, pair => pair, were)
}
