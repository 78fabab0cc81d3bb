// A puzzle together with the progress on it. Every change that the player makes goes through here.
import ./knitters { Knitter, Step }
import ./progress { Progress, Standing, is_sound }
import ./puzzles { Puzzle }
import ./repairs { Verdict, always_knits, judge, never_sticks }
import ./theories { supposed_setup, telling_order }
import ./trials { Order, Outcome, Setup }
import ./waits { Wait, with_wait }

pub type Workbook { setup: Setup, wanted: Outcome, pub readonly progress: Progress }
  claim is_sound(@progress, @setup)

// Carries on from what was saved, unless that doesn't fit the puzzle.
pub fn Workbook.new(puzzle: Puzzle, saved: Progress?) -> Workbook {
  claim result.setup == puzzle.setup and result.wanted == puzzle.wanted()
  claim if saved is some(found) and is_sound(found, puzzle.setup) {
    result.progress == found
  } else {
    result.progress == Progress(puzzle.setup)
  }

  setup = puzzle.setup
  progress = if saved is some(found) and found.fits(setup) { found } else { Progress(setup) }
  Workbook { setup, wanted: puzzle.wanted(), progress }
}

pub fn Workbook.is_deduced(self) -> Bool { @progress.standing != :unsolved }

// Writes a trial in the notebook, if it's finished and new.
pub fn Workbook.record(edit self, order: Order) {
  spec is_new = (old @setup).is_complete(order) and not (old @progress.trials).has(order)
  claim @progress.trials == old @progress.trials + if is_new { [order] } else { [] }

  if @setup.is_complete(order) and not @progress.trials.has(order) { @progress.trials.push(order) }
}

// Whether a step of the theory is settled, so that it can't be marked again.
pub fn Workbook.is_known(self, knitter: Knitter, index: Size) -> Bool {
  @is_deduced() or index < @progress.revealed.of(knitter)
}

pub fn Workbook.guess(edit self, knitter: Knitter, index: Size, step: Step) {
  if not @is_known(knitter, index) { @progress.theory.of(knitter)[index] = step }
}

pub fn Workbook.can_peek(self, knitter: Knitter) -> Bool {
  not @is_deduced() and @progress.revealed.of(knitter) < @setup.length(knitter)
}

// Reveals a knitter's routine as far as the first step that the theory doesn't have right.
pub fn Workbook.peek(edit self, knitter: Knitter) {
  if not @can_peek(knitter) { return }
  @progress.peeks += 1
  for index, step in @setup.routines.of(knitter) {
    if @progress.theory.of(knitter)[index] != step {
      @progress.theory.of(knitter)[index] = step
      @progress.revealed.of(knitter) = index + 1
      return
    }
  }

  @progress.revealed.of(knitter) = @setup.length(knitter)
}

pub type TheoryVerdict = unfinished | refuted(Order) | accepted

// A theory that's refuted has its telling order written in the notebook.
pub fn Workbook.check_theory(edit self) -> TheoryVerdict {
  guessed = supposed_setup(@progress.theory, @setup) else return :unfinished
  if telling_order(@setup, guessed) is some(order) {
    @record(order)
    return :refuted(order)
  }

  @progress.reach(:deduced)
  :accepted
}

pub fn Workbook.add_wait(edit self, wait: Wait) {
  claim @progress.waits
    == if wait.fits(@setup) { with_wait(old @progress.waits, wait) } else { old @progress.waits }

  if wait.fits(@setup) { @progress.waits = with_wait(@progress.waits, wait) }
}

pub fn Workbook.remove_wait(edit self, wait: Wait) {
  claim every other: Wait {
    @progress.waits.has(other) == (other != wait and (old @progress.waits).has(other))
  }

  @progress.waits.retain(other => other != wait)
}

pub fn Workbook.check_repair(edit self) -> Verdict {
  claim result == judge(@setup, @wanted, @progress.waits)

  // Unlike the judge's own claim, this assumes nothing about the waiting points.
  claim if result is :reliable(_) | :perfect {
    always_knits(@wanted, @setup, @progress.waits) and never_sticks(@setup, @progress.waits)
  }

  verdict = judge(@setup, @wanted, @progress.waits)
  if verdict is :reliable(_) { @progress.reach(:reliable) }
  if verdict is :perfect { @progress.reach(:perfect) }
  verdict
}
