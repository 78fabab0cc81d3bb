// Which half of the puzzle the player is in, and what that half shows and enforces.
import ../rules/knitters { Knitter, Step }
import ../rules/trials { Setup }
import ../rules/waits { Wait }
import ./game

pub table Stage | title: Str {
  deduce        | "Work out the routines"
  repair        | "Mend the scarf"
}

// The repair opens once the routines are known, unless the player goes back to their notes.
var chosen = Stage.repair
pub live current = if game.is_deduced { @chosen } else { Stage.deduce }

// The routines are shown only during the repair.
pub live open_setup: Setup? = if @current == :repair { game.workbook.known_setup() } else { none }

// A knitter's steps, or none of them while they aren't shown.
pub fn open_routine(knitter: Knitter) -> List<Step> {
  if @open_setup is some(setup) { setup.routines.of(knitter) } else { [] }
}

// The waiting points in force. The notebook's trials are always played without any.
pub live waits: List<Wait> = if @current == :repair { game.progress.waits } else { [] }

task forget_choice {
  restart on game.number, game.is_deduced

  go_to(:repair)
}

pub fn go_to(next: Stage) { @chosen = next }
