// What the keyboard and the buttons at the top of the page can do.
import widgets/dialog
import widgets/shortcuts { Command }
import ./game
import ./coach
import ./on_show
import ./repair
import ./saves
import ./trial

pub type Action =
  | move_alba
  | move_basil
  | finish_alba
  | finish_basil
  | undo
  | redo
  | new_trial
  | cancel
  | help

// As a constant, this would need a proof of each key's spelling for the claims in app.stet.
pub live commands: List<Command<Action>> = [
  Command { id: :move_alba, label: "Move Alba", keys: "a" },
  Command { id: :move_basil, label: "Move Basil", keys: "b" },
  Command { id: :finish_alba, label: "Finish Alba", keys: "shift+a" },
  Command { id: :finish_basil, label: "Finish Basil", keys: "shift+b" },
  Command { id: :undo, label: "Undo a step", keys: "u" },
  Command { id: :redo, label: "Redo a step", keys: "r" },
  Command { id: :new_trial, label: "New trial", keys: "n" },
  Command { id: :cancel, label: "Stop watching, or drop a half-made wait", keys: "escape" },
  Command { id: :help, label: "How to play", keys: "?" },
]

// A key that types something outside ASCII counts as the letter at its place on a US keyboard.
pub fn in_latin(press: KeyEvent) -> KeyEvent {
  if press.key.bytes.all(byte => byte < 128) { return press }
  letter = press.code.strip_prefix("Key") else return press
  KeyEvent { ..press, key: letter.lower_ascii() }
}

pub var is_help_open = false

pub fn close_help() { @is_help_open = false }

pub fn run(chosen: Action) {
  match chosen {
    :move_alba => trial.move(:alba)
    :move_basil => trial.move(:basil)
    :finish_alba => trial.finish(:alba)
    :finish_basil => trial.finish(:basil)
    :undo => on_show.step_back()
    :redo => on_show.step_forward()
    :new_trial => trial.restart()
    :cancel => {
      // These belong to different halves of a puzzle, so at most one has anything to do.
      on_show.leave_theory()
      repair.cancel_pick()
    }
    :help => @is_help_open = true
  }
}

pub action start_over() {
  skip if running

  // What's forgotten is the scarf that the question names. The browser's Back counts as a no.
  number = game.number
  is_sure = await dialog.confirm(
    "Unravel scarf {number}?",
    detail: "Its notebook, theory, waiting points and result will be forgotten.",
    accept: "Unravel it",
    is_destructive: true,
  )
  if not is_sure { return }
  saves.forget(number)
  coach.forget()
  trial.restart()
}
