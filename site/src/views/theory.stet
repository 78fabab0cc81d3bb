// The form in which the player sets down what they think each step is.
import icons { Icon }
import ../rules/knitters { Knitter, Step, StepId }
import ../state/deduction
import ../state/game
import ../state/coach
import ./step_icon { StepIcon }

pub view TheoryForm() {
  <section class="panel">
    <hgroup>
      <h3>"What is each of them doing?"</h3>
      <p>
        "A knitter can " <b>"read"</b> " the counter and remember it, " <b>"add 1"</b>
        " to that number, " <b>"knit"</b> " the row with that number, or " <b>"write"</b>
        " it back. Run trials, and then mark each step."
      </p>
    </hgroup>
    <div class="routines">
      for knitter in Knitter.all { <Guesses knitter={knitter}/> }
    </div>
    <footer>
      <p class="theory-status" role="status"><Status/></p>
      <button
        class="primary"
        disabled={deduction.supposed is none or game.is_deduced}
        on.click={deduction.check_theory()}
      >
        "Check my theory"
      </button>
    </footer>
  </section>
}

view Guesses(knitter: Knitter) {
  <div class="guesses by-{knitter.name}">
    <header>
      <h4>{knitter.title}</h4>
      <button
        class="ghost small"
        aria-label="Peek at {knitter.title}"
        data-tip="Reveals the first step that's blank or wrong"
        disabled={not game.workbook.can_peek(knitter)}
        on.click={deduction.peek(knitter)}
      >
        <Icon name={icons.glasses}/>"Peek"
      </button>
    </header>
    for index, guess in game.progress.theory.of(knitter) key index {
      is_known = game.workbook.is_known(knitter, index)
      <Guess knitter={knitter} index={index} guess={guess} is_known={is_known}/>
    }
  </div>
}

view Guess(knitter: Knitter, index: Size, guess: Step?, is_known: Bool) {
  live is_hinted = coach.showing is some(hint) and hint.named_step() == StepId { knitter, index }

  <div
    class="guess"
    class.hinted={@is_hinted}
    id="guess-{knitter.name}-{index}"
    tabindex="-1"
    role="radiogroup"
    aria-label="{knitter.title}'s step {index + 1}"
  >
    <span class="step-number">"{index + 1}"</span>
    for step in Step.all {
      <label class.chosen={guess == step} class.known={is_known}>
        <input
          type="radio"
          name="guess-{knitter.name}-{index}"
          aria-label="{knitter.title} {index + 1}: {step.title}"
          checked={guess == step}
          disabled={is_known}
          on.change={deduction.guess(knitter, index, step)}
        />
        <StepIcon step={step}/>
        {step.title}
      </label>
    }
  </div>
}

view Status() {
  live theory = game.progress.theory
  live blanks = (@theory.alba + @theory.basil).count(guess => guess is none)

  if game.is_deduced {
    <b class="good">"You've found both routines."</b>
  } else if @blanks > 0 {
    <span class="muted">"{@blanks.with_noun("step", "steps")} still to mark."</span>
  } else if deduction.refuting_trial is some(index) {
    <b class="bad">"This theory gets trial {index + 1} wrong."</b>
  } else {
    <b class="good">"Nothing in your notebook goes against this theory."</b>
  }
}
