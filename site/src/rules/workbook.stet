// A puzzle together with the progress on it. Every change that the player makes goes through here,
// and so does all that they're shown of the routines, which is why `setup` is private. A new method
// that reads it has to be added to the proofs of secrecy, in workbook_proofs.stet.
import ./clues { Clues, Observation, fits }
import ./hints { Hint, is_telling, next_hint }
import ./knitters { Knitter, Pair, Routine, Step, StepId }
import ./progress { Progress, Standing, is_sound }
import ./puzzles { Puzzle }
import ./repairs { Verdict, always_knits, judge, never_sticks }
import ./theories { supposed_setup, telling_order }
import ./trials { Order, Outcome, Setup }
import ./waits { Wait, after_finishing, can_move, obeys, with_wait }

part workbook_proofs

pub type Workbook { setup: Setup, wanted: Outcome, pub readonly progress: Progress }
  claim is_sound(@progress, @setup)
  // The puzzle stays the same, and neither a result nor a peek is ever taken back.
  claim every method { @setup == old @setup and @wanted == old @wanted }
  claim every method { Int(@progress.standing) >= Int(old @progress.standing) }
  claim every method {
    @progress.revealed.alba >= old @progress.revealed.alba
      and @progress.revealed.basil >= old @progress.revealed.basil
  }
  // A result has to be earned, and a step is given away only by a peek.
  claim every method except [check_theory, check_repair] {
    @progress.standing == old @progress.standing
  }
  claim every method except [peek] {
    @progress.revealed == old @progress.revealed and @progress.peeks == old @progress.peeks
  }
  claim every method except [take_hint] { @progress.hints == old @progress.hints }
  claim every method except [guess, peek] { @progress.theory == old @progress.theory }
  claim every method except [add_wait, remove_wait] { @progress.waits == old @progress.waits }
  claim every method except [record, check_theory] { @progress.trials == old @progress.trials }
  claim every method { (old @progress.trials).is_prefix_of(@progress.trials) }

// Carries on from what was saved, unless that doesn't fit the puzzle.
pub fn Workbook.new(puzzle: Puzzle, saved: Progress?) -> Workbook {
  claim result.setup == puzzle.setup and result.wanted == puzzle.wanted()
  claim if saved is some(found) and is_sound(found, puzzle.setup) {
    result.progress == found
  } else {
    result.progress == Progress(puzzle.setup)
  }

  setup = puzzle.setup
  progress = if saved is some(found) and found.fits(setup) { found } else { Progress(setup) }
  Workbook { setup, wanted: puzzle.wanted(), progress }
}

pub fn Workbook.is_deduced(self) -> Bool { @progress.standing != :unsolved }

pub fn Workbook.length(self, knitter: Knitter) -> Size { @setup.length(knitter) }

pub fn Workbook.can_move(self, knitter: Knitter, order: [Knitter], waits: [Wait]) -> Bool {
  claim every next: Order {
    if next == order + [knitter] {
      result == (next.count_of(knitter) <= @setup.routines.of(knitter).size and obeys(next, waits))
    }
  }

  can_move(knitter, order, @setup, waits)
}

pub fn Workbook.after_finishing(self, knitter: Knitter, order: [Knitter], waits: [Wait]) -> Order {
  // No other proof uses this. But the page finishes a knitter by this method, so without it, what
  // waits.stet proves about finishing wouldn't be known of what the page calls.
  claim result == after_finishing(knitter, order, @setup, waits)

  after_finishing(knitter, order, @setup, waits)
}

// The setup that the player's theory describes, or none while it has blanks.
pub fn Workbook.supposed(self) -> Setup? { supposed_setup(@progress.theory, @setup) }

// The stripes and the final count, once both knitters have finished.
pub fn Workbook.outcome(self, order: [Knitter]) -> Outcome? {
  claim (result is not none) == @setup.is_complete(order)
  claim if result is some(outcome) { outcome == @setup.outcome(order) }

  if @setup.is_complete(order) { @setup.outcome(order) } else { none }
}

// The true routines, once the player has found them.
pub fn Workbook.known_setup(self) -> Setup? {
  claim result == if @progress.standing == :unsolved { none } else { some(@setup) }

  if @is_deduced() { @setup } else { none }
}

// All that the player has been shown, which is what the total and the hints are worked out from.
pub fn Workbook.clues(self) -> Clues {
  claim result.start == @setup.start
  claim result.trials.map(seen => seen.order) == @progress.trials
  claim every seen in result.trials { seen.outcome == @setup.outcome(seen.order) }
  claim every knitter: Knitter {
    result.lengths.of(knitter) == @setup.length(knitter)
      and result.revealed.of(knitter).map(step => some(step))
        == @progress.theory.of(knitter)[..@progress.revealed.of(knitter)]
  }

  // The true routines are never ruled out.
  claim fits(@setup.routines, result)

  (routines, revealed) = (@setup.routines, @progress.revealed)
  Clues {
    start: @setup.start,
    lengths: Pair { alba: routines.alba.size, basil: routines.basil.size },
    revealed: Pair {
      alba: routines.alba[..revealed.alba],
      basil: routines.basil[..revealed.basil],
    },
    trials: @progress.trials.map(order => Observation { order, outcome: @setup.outcome(order) }),
  }
}

// The hint that's due, until the routines are found.
fn Workbook.hint(self) -> Hint? {
  claim result
    == if @progress.standing == :unsolved {
      some(next_hint(@clues(), @progress.theory))
    } else {
      none
    }

  // Nobody is talked out of a right mark, or sent to run a trial that they can't or already have.
  claim if result is some(:ruled_out(StepId { knitter, index })) {
    @progress.theory.of(knitter).get(index) is some(some(mark))
      and @setup.routines.of(knitter).get(index) != mark
  }

  claim if result is some(:missing_trial(order) | :telling_trial(order)) {
    @setup.is_complete(order) and not @progress.trials.has(order)
  }

  if @is_deduced() { none } else { next_hint(@clues(), @progress.theory) }
}

// Gives the hint that's due, and counts it.
pub fn Workbook.take_hint(edit self) -> Hint? {
  claim result == (old self).hint()
  claim @progress.hints == old @progress.hints + if result is none { 0 } else { 1 }

  hint = try @hint()
  @progress.hints += 1
  hint
}

// Writes a trial in the notebook, if it's finished and new.
pub fn Workbook.record(edit self, order: Order) {
  spec is_new = (old @setup).is_complete(order) and not (old @progress.trials).has(order)
  claim @progress.trials == old @progress.trials + if is_new { [order] } else { [] }

  if @setup.is_complete(order) and not @progress.trials.has(order) { @progress.trials.push(order) }
}

// Whether a step of the theory is settled, so that it can't be marked again.
pub fn Workbook.is_known(self, knitter: Knitter, index: Size) -> Bool {
  @is_deduced() or index < @progress.revealed.of(knitter)
}

pub fn Workbook.guess(edit self, knitter: Knitter, index: Size, step: Step) {
  spec was = old @progress
  claim @progress.theory.of(knitter.other()) == was.theory.of(knitter.other())
  claim @progress.theory.of(knitter)
    == if was.standing == :unsolved and index >= was.revealed.of(knitter) {
      was.theory.of(knitter).with_item_at(index, some(step))
    } else {
      was.theory.of(knitter)
    }

  if not @is_known(knitter, index) { @progress.theory.of(knitter)[index] = step }
}

pub fn Workbook.can_peek(self, knitter: Knitter) -> Bool {
  not @is_deduced() and @progress.revealed.of(knitter) < @setup.length(knitter)
}

// Reveals a knitter's routine as far as the first step that the theory doesn't have right.
pub fn Workbook.peek(edit self, knitter: Knitter) {
  spec was = old @progress
  spec routine = (old @setup).routines.of(knitter)
  claim if was.standing == :unsolved and was.revealed.of(knitter) < routine.size {
    @progress.peeks == was.peeks + 1
      and @progress.revealed.of(knitter) > was.revealed.of(knitter)
      and is_one_peek(
        was.theory.of(knitter),
        @progress.theory.of(knitter),
        routine,
        @progress.revealed.of(knitter),
      )
  } else {
    @progress == was
  }

  claim @progress.theory.of(knitter.other()) == was.theory.of(knitter.other())
  claim @progress.revealed.of(knitter.other()) == was.revealed.of(knitter.other())

  if not @can_peek(knitter) { return }
  @progress.peeks += 1
  for index, step in @setup.routines.of(knitter) {
    if @progress.theory.of(knitter)[index] != step {
      @progress.theory.of(knitter)[index] = step
      @progress.revealed.of(knitter) = index + 1
      return
    }
  }

  @progress.revealed.of(knitter) = @setup.length(knitter)
}

// Only the last revealed step is corrected, and it needed to be, unless the routine ends there.
spec fn is_one_peek(before: [Step?], after: [Step?], routine: [Step], revealed: Int) -> Bool {
  last = revealed - 1
  after == before.with_item_at(last, some(routine[last]))
    and (before[last] != routine[last] or revealed == routine.size)
}

pub type TheoryVerdict = unfinished | refuted(Order) | accepted

// A theory that's refuted has its telling order written in the notebook.
pub fn Workbook.check_theory(edit self) -> TheoryVerdict {
  spec was = old @progress
  claim match supposed_setup(@progress.theory, @setup) {
    none => result == :unfinished
    some(guessed) => match result {
      :unfinished => false
      :refuted(order) =>
        @progress.trials.has(order) and guessed.outcome(order) != @setup.outcome(order)
      :accepted => every order: Order {
        if @setup.is_complete(order) { guessed.outcome(order) == @setup.outcome(order) }
      }
    }
  }

  claim @progress.standing
    == if result == :accepted and was.standing == :unsolved { :deduced } else { was.standing }

  guessed = @supposed() else return :unfinished
  if telling_order(@setup, guessed) is some(order) {
    @record(order)
    return :refuted(order)
  }

  @progress.reach(:deduced)
  :accepted
}

pub fn Workbook.add_wait(edit self, wait: Wait) {
  claim @progress.waits
    == if wait.fits(@setup) { with_wait(old @progress.waits, wait) } else { old @progress.waits }

  if wait.fits(@setup) { @progress.waits = with_wait(@progress.waits, wait) }
}

pub fn Workbook.remove_wait(edit self, wait: Wait) {
  claim every other: Wait {
    @progress.waits.has(other) == (other != wait and (old @progress.waits).has(other))
  }

  @progress.waits.retain(other => other != wait)
}

pub fn Workbook.check_repair(edit self) -> Verdict {
  claim result == judge(@setup, @wanted, @progress.waits)

  // Unlike the judge's own claim, this assumes nothing about the waiting points.
  claim if result is :reliable(_) | :perfect {
    always_knits(@wanted, @setup, @progress.waits) and never_sticks(@setup, @progress.waits)
  }

  // The best result is kept, and a repair counts only once the routines are found.
  claim @progress.standing == match (old @progress.standing, result) {
    (:deduced | :reliable, :perfect) => :perfect
    (:deduced, :reliable(_)) => :reliable
    (kept, _) => kept
  }

  verdict = judge(@setup, @wanted, @progress.waits)
  if not @is_deduced() { return verdict }
  if verdict is :reliable(_) { @progress.reach(:reliable) }
  if verdict is :perfect { @progress.reach(:perfect) }
  verdict
}
