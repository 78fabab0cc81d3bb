// The buttons that play a trial, and what it came to.
import icons { Icon }
import ../rules/knitters { Knitter }
import ../rules/mistakes { mistakes }
import ../rules/trials { turns_of }
import ../state/game
import ../state/stage
import ../state/trial
import ./timeline { Timeline }

pub view Controls() {
  <div class="progress">
    <Timeline order={trial.turns.timeline} taken={trial.order.size} scale={1.15}/>
  </div>
  <div class="movers">
    for knitter in Knitter.all {
      <div class="choices">
        <MoveButton knitter={knitter}/>
        <FinishButton knitter={knitter}/>
      </div>
    }
  </div>
  <div class="ending">
    <Report/>
    <div class="row">
      <button class="ghost" disabled={trial.order.is_empty()} on.click={trial.undo()}>
        <Icon name={icons.undo_2}/>"Undo"
      </button>
      <button class="ghost" disabled={trial.turns.is_at_end} on.click={trial.redo()}>
        <Icon name={icons.redo_2}/>"Redo"
      </button>
      <button disabled={trial.order.is_empty()} on.click={trial.restart()}>
        <Icon name={icons.rotate_ccw}/>"New trial"
      </button>
    </div>
  </div>
}

// It's marked with aria-disabled, so that it keeps the focus after the knitter's last step.
view MoveButton(knitter: Knitter) {
  live steps_left = game.workbook.length(knitter) - turns_of(knitter, trial.order)

  <button
    class="mover by-{knitter.name}"
    aria-label="Move {knitter.title}"
    aria-disabled={not trial.can_move(knitter)}
    on.click={trial.move(knitter)}
  >
    <b>"Move {knitter.title}"</b>
    <kbd class="wide-only">{knitter.initial}</kbd>
    <small>
      if @steps_left == 0 {
        "finished"
      } else if trial.is_held(knitter) {
        "waiting for {knitter.other().title}"
      } else {
        "{@steps_left.with_noun("step", "steps")} left"
      }
    </small>
  </button>
}

// This keeps the focus in the same way.
view FinishButton(knitter: Knitter) {
  <button
    class="finisher by-{knitter.name}"
    aria-disabled={not trial.can_move(knitter)}
    on.click={trial.finish(knitter)}
  >
    "Finish {knitter.title}"
  </button>
}

view Report() {
  <p class="report" role="status">
    match trial.outcome {
      none if trial.is_stuck => <b class="bad">"Each is waiting for the other, forever."</b>
      none if trial.is_forbidden => <span class="muted">
        "Your waiting points forbid this order. Watch it, or step through with Undo and Redo."
      </span>
      none if stage.current == :repair => <span class="muted">
        "Nothing is hidden now. Try an order."
      </span>
      none => <span class="muted">"Choose who moves. You'll see the scarf when both finish."</span>
      some(outcome) if outcome == game.wanted => <b class="good">"This one matches the pattern."</b>
      some(outcome) => <b class="bad">{mistakes(outcome, game.wanted).join(" ")}</b>
    }
  </p>
}
