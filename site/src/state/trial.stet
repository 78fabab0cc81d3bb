// The trial that's being played.
import ../rules/knitters { Knitter }
import ../rules/trials { Order }
import ./game

pub var order: Order = []

pub live is_over = game.setup.is_complete(@order)
pub live outcome = if @is_over { some(game.setup.outcome(@order)) } else { none }

// The room is hidden from the player until the trial is over.
pub live visible_room = if @is_over { some(game.setup.room_after(@order)) } else { none }

pub fn can_move(knitter: Knitter) -> Bool { not game.setup.has_finished(knitter, @order) }

pub fn move(knitter: Knitter) {
  if can_move(knitter) { @order.push(knitter) }
}

pub fn undo() { _ = @order.pop() }

pub fn restart() { @order = [] }
