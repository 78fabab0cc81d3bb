// "Watch my theory": a notebook trial, played as the player's theory would have it. It's kept apart
// from the trial in progress, which is still there afterward.
import ../rules/trials { Order, Outcome, Room, Setup }
import ./game

pub data Rehearsal {
  number: Int,  // The trial's number in the notebook.
  order: Order,
  real: Outcome,
  supposed: Setup,
  turns_taken: Size = 0,
}

pub fn Rehearsal.played(self) -> Order { @order[..@turns_taken] }

pub fn Rehearsal.is_over(self) -> Bool { @turns_taken == @order.size }

pub fn Rehearsal.room(self) -> Room { @supposed.room_after(@played()) }

pub fn Rehearsal.so_far(self) -> Outcome { @supposed.outcome(@played()) }

pub var current: Rehearsal? = none
pub live is_on = @current is not none

// A check ends it too, since that either shows a trial or finds the routines.
task follow_theory {
  restart on game.number, game.progress.theory, game.progress.peeks, game.is_deduced

  end()
}

pub fn begin(number: Int) {
  supposed = game.workbook.supposed() else return
  order = game.progress.trials[number - 1]
  real = game.workbook.outcome(order) else panic("the notebook has only finished trials")
  @current = Rehearsal { number, order, real, supposed }
  play()
  Window.focus("play-or-pause")
  Window.scroll_to("rehearsal")
}

pub fn end() {
  play.stop()
  @current = none
}

// Ends it, and goes back to where it was begun.
pub fn leave() {
  if @current is some(watched) { Window.focus("watch-{watched.number}") }
  end()
}

// Plays on to the end, or from the start if it's there already.
pub action play() {
  restart if running

  if edit @current is some(watched) and watched.is_over() { watched.turns_taken = 0 }
  while @current is some(watched) and not watched.is_over() {
    await sleep(800ms)
    take_turn()
  }
}

pub fn pause() { play.stop() }

pub fn step_back() {
  pause()
  if edit @current is some(watched) and watched.turns_taken > 0 { watched.turns_taken -= 1 }
}

pub fn step_forward() {
  pause()
  take_turn()
}

fn take_turn() {
  if edit @current is some(watched) and not watched.is_over() { watched.turns_taken += 1 }
}
