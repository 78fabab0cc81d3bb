// What the player has done on one puzzle. This is what the browser saves.
import json { Json }
import ./trials { Order, Setup }

// Only a trial's order is kept, since its outcome can be worked out again.
pub data Progress { trials: List<Order> = [] }
pub Progress is Json

// Saved progress may have been edited by hand, or be for an older version of the puzzle.
pub fn Progress.fits(self, setup: Setup) -> Bool { @trials.all(order => setup.is_complete(order)) }

pub fn Progress.record(edit self, order: Order) {
  if not @trials.has(order) { @trials.push(order) }
}
