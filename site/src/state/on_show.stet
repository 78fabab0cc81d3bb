// What's on show in the room. That's the player's theory while it's being watched, and otherwise
// the trial.
import ../rules/knitters { Knitter, Pair, Step }
import ../rules/trials { Count, Order, Outcome, Setup }
import ../rules/waits { position_after }
import ./game
import ./rehearsal
import ./stage
import ./trial

pub type Mood = busy | waiting | pleased | dismayed

// A knitter's number, if it shows yet, and their next step, if they have one.
pub data Thought { number: Count?, next: Step? }

pub data Scene {
  is_theory: Bool,
  order: Order,  // If the notebook has this order, it's the current one there.
  played: Order,
  in_view: Outcome?,         // The scarf and the counter, unless they're covered.
  thoughts: Pair<Thought>?,  // These are none while they're secret.
  moods: Pair<Mood>,
}

pub live scene = if rehearsal.current is some(watched) {
  theory_scene(watched.supposed)
} else {
  trial_scene()
}

// A theory shows even the 0 that each knitter starts with, and nobody judges its scarf.
fn theory_scene(supposed: Setup) -> Scene {
  played = rehearsal.turns.played
  Scene {
    is_theory: true,
    order: rehearsal.turns.timeline,
    played,
    in_view: supposed.outcome(played),
    thoughts: thoughts_after(supposed, played),
    moods: Pair { alba: :busy, basil: :busy },
  }
}

// While the routines are secret, a trial shows only how it ends. The repair shows the whole room.
fn trial_scene() -> Scene {
  played = trial.order
  covered = Scene {
    is_theory: false,
    order: played,
    played,
    in_view: trial.outcome,
    thoughts: none,
    moods: Pair { alba: mood_in_trial(:alba), basil: mood_in_trial(:basil) },
  }

  setup = stage.open_setup else return covered
  var thoughts = thoughts_after(setup, played)
  for knitter in Knitter.all {
    if not played.has(knitter) { thoughts.of(knitter).number = none }
  }

  Scene { ..covered, in_view: setup.outcome(played), thoughts }
}

fn thoughts_after(setup: Setup, played: Order) -> Pair<Thought> {
  (room, next) = (setup.room_after(played), position_after(played))
  Pair {
    alba: Thought { number: room.remembered.alba, next: setup.routines.alba.get(next.alba) },
    basil: Thought { number: room.remembered.basil, next: setup.routines.basil.get(next.basil) },
  }
}

fn mood_in_trial(knitter: Knitter) -> Mood {
  if trial.is_held(knitter) { return :waiting }
  outcome = trial.outcome else return :busy
  if outcome == game.wanted { :pleased } else { :dismayed }
}

pub fn step_back() {
  if rehearsal.is_on { rehearsal.turns.step_back() } else { trial.undo() }
}

pub fn step_forward() {
  if rehearsal.is_on { rehearsal.turns.step_forward() } else { trial.redo() }
}

// Plays a verdict's order as the trial.
pub fn watch_order(order: Order) {
  dismiss_toasts()
  trial.turns.replay(order)

  // If the whole trial doesn't fit the screen, it's the room that has to show.
  Window.scroll_into_view("trial")
  Window.scroll_into_view("parlor")
}

// Plays the notebook's trial of this number as the theory would.
pub fn watch_theory(number: Int) {
  dismiss_toasts()
  rehearsal.begin(number)
  Window.focus("play-or-pause")
  Window.scroll_to("rehearsal")
}

// Goes back to the trial, and to the button that began the watching.
pub fn leave_theory() {
  watched = rehearsal.current else return
  Window.focus("watch-{watched.number}")
  rehearsal.end()
}

// On a phone, a check's toast would lie over an order that's being watched. The widget has no call
// that ends one early, so this presses each one's ×.
fn dismiss_toasts() {
  buttons = ".toast button"
  for index in reverse 0..Window.find(buttons, "").size { Window.click_match(buttons, index) }
}
