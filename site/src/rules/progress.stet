// What the player has done on one puzzle. This is what the browser saves.
import json { Json }
import ./knitters { Knitter, Pair }
import ./theories { Theory, blank_theory }
import ./trials { Order, Setup }
import ./waits { Wait }

// The furthest that the player has got.
pub table Standing | title: Str {
  unsolved         | "not solved"
  deduced          | "routines found"
  reliable         | "mended"
  perfect          | "mended perfectly"
}

pub Standing is Json

pub data Progress {
  trials: List<Order> = [],  // A trial's outcome isn't kept, since it can be worked out again.
  theory: Theory,
  revealed: Pair<Size> = Pair { alba: 0, basil: 0 },  // How many steps peeking has given away.
  peeks: Size = 0,
  waits: List<Wait> = [],
  standing: Standing = :unsolved,
}

pub Progress is Json

pub fn Progress.new(setup: Setup) -> Progress { Progress { theory: blank_theory(setup) } }

// Saved progress may have been edited by hand, or be for an older version of the puzzle.
pub fn Progress.fits(self, setup: Setup) -> Bool {
  @trials.all(order => setup.is_complete(order))
    and Knitter.all.all(knitter => @theory.of(knitter).size == setup.length(knitter))
    and @waits.all(wait => wait.fits(setup))
    and Set.of(@waits).size == @waits.size
}

pub fn Progress.record(edit self, order: Order) {
  if not @trials.has(order) { @trials.push(order) }
}

// Reveals a knitter's routine as far as the first step that the theory doesn't have right.
pub fn Progress.peek(edit self, knitter: Knitter, truth: Setup) {
  @peeks += 1
  for index, step in truth.routines.of(knitter) {
    @revealed.of(knitter) = index + 1
    if @theory.of(knitter)[index] != step {
      @theory.of(knitter)[index] = step
      return
    }
  }
}

pub fn Progress.reach(edit self, standing: Standing) {
  if Int(standing) > Int(@standing) { @standing = standing }
}
