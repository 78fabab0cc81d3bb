// An order that's gone through a turn at a time, by hand or by itself. The trial has one of these,
// and so does a theory that's being watched.
import ../rules/trials { Order }

// The time between turns that lets a player follow them.
pub const watching_pace = 800ms

pub helper playback() {
  // The turns that have been taken, followed by any that are still to come.
  pub var timeline: Order = []
  var turns_taken: Size = 0

  pub live played: Order = @timeline[..@turns_taken]
  pub live is_at_end = @turns_taken == @timeline.size
  pub live is_playing = play.running

  // Jumps to the end of another order.
  pub fn show(order: Order) {
    pause()
    @timeline = order
    @turns_taken = order.size
  }

  // Takes more turns. Those that were still to come are kept, unless these differ.
  pub fn advance_to(take longer: Order) {
    pause()
    @turns_taken = longer.size
    if not @timeline.starts_with(longer) { @timeline = longer }
  }

  pub fn step_back() {
    pause()
    if @turns_taken > 0 { @turns_taken -= 1 }
  }

  pub fn step_forward() {
    pause()
    if not @is_at_end { @turns_taken += 1 }
  }

  // Plays another order from its start.
  pub fn replay(order: Order, pace: Duration = watching_pace) {
    show(order)
    play(pace: pace)
  }

  // Plays on to the end, or from the start if it's there already. Every other change pauses it.
  pub action play(pace: Duration = watching_pace) {
    restart if running

    if @is_at_end { @turns_taken = 0 }
    while not @is_at_end {
      await sleep(pace)
      @turns_taken += 1
    }
  }

  pub fn pause() { play.stop() }
}
