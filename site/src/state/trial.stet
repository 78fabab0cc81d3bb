// The trial that's being played.
import ../rules/knitters { Knitter }
import ../rules/trials { Order }
import ../rules/waits { is_waiting, obeys, position_after }
import ./game
import ./playback { playback }
import ./rehearsal
import ./stage

pub live turns = playback()

pub live order: Order = @turns.played
pub live outcome = game.workbook.outcome(@order)
pub live is_over = @outcome is not none
pub live is_stuck = is_held(:alba) and is_held(:basil)

// A reliable repair's example goes past a waiting point. It can be watched, but not played on from.
pub live is_forbidden = not obeys(@order, stage.waits)

// An order only makes sense under the rules that it was played by.
task follow_rules {
  restart on game.number, stage.current, stage.waits

  restart()
}

pub fn can_move(knitter: Knitter) -> Bool {
  not rehearsal.is_on and game.workbook.can_move(knitter, @order, stage.waits)
}

// Whether a waiting point is keeping a knitter from their next step.
pub fn is_held(knitter: Knitter) -> Bool {
  not @is_forbidden and is_waiting(knitter, position_after(@order), stage.waits)
}

pub fn move(knitter: Knitter) {
  if can_move(knitter) { advance_to(@order + [knitter]) }
}

pub fn finish(knitter: Knitter) {
  if can_move(knitter) {
    advance_to(game.workbook.after_finishing(knitter, @order, stage.waits))
  }
}

pub fn undo() { @turns.step_back() }

pub fn redo() {
  if @turns.is_at_end { return }
  @turns.step_forward()
  record_if_over()
}

fn advance_to(take longer: Order) {
  @turns.advance_to(longer)
  record_if_over()
}

// Plays a whole order at once, in place of any trial in progress.
pub fn run(whole: Order) {
  show(whole)
  record_if_over()
}

fn record_if_over() {
  if @is_over and stage.current == :deduce {
    played = @order
    game.change(it => it.record(played))
  }
}

pub fn restart() { show([]) }

// Jumps to the end of an order.
pub fn show(shown: Order) {
  rehearsal.end()
  @turns.show(shown)
}
