// The first half of a puzzle, in which the player works out the routines.
import widgets/toasts
import ../rules/knitters { Knitter, Step }
import ../rules/trials { Order, Outcome }
import ./game
import ./trial

pub live supposed = game.workbook.supposed()

// The position in the notebook of the latest trial that the theory gets wrong.
pub live refuting_trial =
  game.progress.trials.find_last_where(order => { wrong_prediction(order) is not none })

// What a complete theory says that this order would knit, if that isn't what it does knit.
pub fn wrong_prediction(order: Order) -> Outcome? {
  predicted = (try @supposed).outcome(order)
  if game.workbook.outcome(order) == predicted { none } else { predicted }
}

pub fn guess(knitter: Knitter, index: Size, step: Step) {
  game.change(it => it.guess(knitter, index, step))
}

pub fn peek(knitter: Knitter) { game.change(it => it.peek(knitter)) }

// A wrong theory is answered with a trial, which is one from the notebook if any will do.
pub fn check_theory() {
  if @refuting_trial is some(index) {
    trial.show(game.progress.trials[index])
    toasts.show("Not quite. Look again at trial {index + 1}.")
    return
  }

  match game.change(it => it.check_theory()) {
    :unfinished => {}
    :refuted(order) => {
      trial.show(order)
      toasts.show("Not quite. Trial {game.progress.trials.size} is a new one that shows why.")
    }
    :accepted => {
      toasts.show("That's it! Your theory predicts every possible order.", kind: :success)
      Window.focus("desk")
    }
  }
}
