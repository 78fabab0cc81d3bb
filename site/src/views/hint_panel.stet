// How many pairs of routines still fit, and a hint at what to do next.
import icons { Icon }
import ../rules/hints { Hint }
import ../rules/trials { Order }
import ../state/game
import ../state/coach
import ../state/trial
import ./timeline { Timeline, describe }

pub view HintPanel() {
  <section class="panel">
    <header>
      <hgroup>
        <h3>"What still fits"</h3>
        <Total/>
      </hgroup>
      <div class="ask">
        // It's marked with aria-disabled, so that it keeps the focus while its hint shows.
        <button id="ask" aria-disabled={coach.showing is not none} on.click={ask()}>
          <Icon name={icons.lightbulb}/>"Hint"
        </button>
        <small class="hints-taken">"{game.progress.hints.with_noun("hint", "hints")} taken"</small>
      </div>
    </header>
    <div id="hint" aria-live="polite">
      if coach.showing is some(hint) { <HintCard hint={hint}/> }
    </div>
  </section>
}

fn ask() {
  coach.ask()
  Window.scroll_into_view("hint")
}

view Total() {
  <p class="total" role="status">
    if coach.total is some(total) {
      <b>{total.with_noun("pair", "pairs")}</b>
      " of routines {if total == 1 { "fits" } else { "fit" }} what you've seen."
    } else {
      "To count what fits, the notebook needs both uninterrupted trials: all Alba and then all "
      "Basil, and the reverse."
    }
  </p>
}

view HintCard(hint: Hint) {
  <div class="hint">
    <p>{wording(hint)}</p>
    if hint.suggested_order() is some(order) {
      <Timeline order={order} taken={order.size}/>
      <button on.click={run(order)}><Icon name={icons.play}/>"Run it"</button>
    }
    if hint.named_step() is some(step) {
      <button on.click={Window.focus("guess-{step.knitter.name}-{step.index}")}>
        "Go to that step"
      </button>
    }
  </div>
}

fn wording(hint: Hint) -> Text {
  match hint {
    :missing_trial(order) => "Try a trial in which nobody interrupts: {describe(order)}."
    :ruled_out(step) => "Your mark for {step.knitter.title}'s step {step.index + 1} is ruled out."
    :deducible(step) => "{step.knitter.title}'s step {step.index + 1} can be worked out now."
    :telling_trial(order) => "This trial will narrow things down: {describe(order)}."
    :nothing_more => "No trial can tell you any more."
  }
}

// The hint goes once its trial is in the notebook, and would take the focus with it.
fn run(order: Order) {
  trial.run(order)
  Window.focus("ask")
}
