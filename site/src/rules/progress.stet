// What the player has done on one puzzle. This is what the browser saves.
import json { Json }
import ./knitters { Knitter, Pair, Step }
import ./theories { Theory, blank_theory }
import ./trials { Order, Setup }
import ./waits { Wait, can_be_entered }

// The furthest that the player has got.
pub table Standing | title: Str {
  unsolved         | "not solved"
  deduced          | "routines found"
  reliable         | "mended"
  perfect          | "mended perfectly"
}

pub Standing is Json

pub data Progress {
  trials: List<Order> = [],  // A trial's outcome isn't kept, since it can be worked out again.
  theory: Theory,
  revealed: Pair<Size> = Pair { alba: 0, basil: 0 },  // How many steps peeking has given away.
  peeks: Size = 0,
  hints: Size = 0,
  waits: List<Wait> = [],
  standing: Standing = :unsolved,
}

pub Progress is Json

pub fn Progress.new(setup: Setup) -> Progress {
  claim is_sound(result, setup)
  claim result.standing == :unsolved and result.revealed == Pair<Size> { alba: 0, basil: 0 }

  // Nothing of the routines is filled in for the player.
  claim every knitter: Knitter { result.theory.of(knitter).all(guess => guess is none) }
  claim result.trials.is_empty() and result.waits.is_empty() and result.peeks == 0
  claim result.hints == 0

  Progress { theory: blank_theory(setup) }
}

// Saved progress may have been edited by hand, or be for an older version of the puzzle.
pub fn Progress.fits(self, setup: Setup) -> Bool {
  claim result == is_sound(self, setup)

  @trials.all(order => setup.is_complete(order))
    and has_no_repeats(@trials)
    and Knitter.all.all(knitter => @theory_fits(knitter, setup.routines.of(knitter)))
    and can_be_entered(@waits, setup)
}

// What has to be true of the progress on a puzzle, whatever the player has done.
pub spec fn is_sound(progress: Progress, setup: Setup) -> Bool {
  can_be_entered(progress.waits, setup)
    and progress.trials.all(order => setup.is_complete(order))
    and progress.trials.all_distinct(order => order)
    and every knitter: Knitter {
      (guesses, routine) = (progress.theory.of(knitter), setup.routines.of(knitter))
      guesses.size == routine.size
        and progress.revealed.of(knitter) <= routine.size
        and every index in 0..progress.revealed.of(knitter) { guesses[index] == routine[index] }
    }
}

fn has_no_repeats(orders: [Order]) -> Bool {
  claim result == orders.all_distinct(order => order)

  Set.of(orders).size == orders.size
}

// A revealed step can't be marked again, so a wrong one would leave the puzzle unsolvable.
fn Progress.theory_fits(self, knitter: Knitter, routine: [Step]) -> Bool {
  (guesses, revealed) = (@theory.of(knitter), @revealed.of(knitter))
  guesses.size == routine.size
    and revealed <= routine.size
    and guesses[..revealed] == routine[..revealed].map(step => some(step))
}

pub fn Progress.reach(edit self, standing: Standing) {
  if Int(standing) > Int(@standing) { @standing = standing }
}
