// The player's theory playing a notebook trial, beside what really came of it.
import icons { Icon }
import ../rules/theories { Difference, first_difference }
import ../rules/trials { Outcome, Stripe, turns_of }
import ../state/on_show
import ../state/rehearsal { Rehearsal }
import ./parlor { Parlor }
import ./scarf { LooseScarf }
import ./timeline { Timeline }

pub view RehearsalPanel(watched: Rehearsal) {
  <section class="panel" id="rehearsal" aria-label="Your theory">
    <header>
      <h3>"Your theory, playing trial {watched.number}"</h3>
      <button class="small" on.click={on_show.leave_theory()}><Icon name={icons.x}/>"Leave"</button>
    </header>
    <Parlor/>
    <div class="progress">
      <Timeline
        order={rehearsal.turns.timeline}
        taken={rehearsal.turns.played.size}
        scale={1.15}
        supposed={copy watched.supposed.routines}
      />
    </div>
    <Buttons/>
    <p class="narration" role="status">{narration(watched)}</p>
    <Comparison watched={watched}/>
  </section>
}

// They're marked with aria-disabled, so that they keep the focus at either end.
view Buttons() {
  <div class="buttons">
    <button
      aria-label="Step back"
      aria-disabled={rehearsal.turns.played.is_empty()}
      on.click={rehearsal.turns.step_back()}
    >
      <Icon name={icons.step_back}/>"Back"
    </button>
    <button
      id="play-or-pause"
      on.click={
        if rehearsal.turns.is_playing { rehearsal.turns.pause() } else { rehearsal.turns.play() }
      }
    >
      if rehearsal.turns.is_playing {
        <Icon name={icons.pause}/>"Pause"
      } else {
        <Icon name={icons.play}/>"Play"
      }
    </button>
    <button
      aria-label="Step forward"
      aria-disabled={rehearsal.turns.is_at_end}
      on.click={rehearsal.turns.step_forward()}
    >
      <Icon name={icons.step_forward}/>"Forward"
    </button>
  </div>
}

fn narration(watched: Rehearsal) -> Text {
  played = rehearsal.turns.played
  room = watched.supposed.room_after(played)
  numbers = "Alba has {room.remembered.alba} in mind, Basil has {room.remembered.basil}, and the counter says {room.counter}."
  last = watched.supposed.moves(played).last() else return "Nobody has moved yet. {numbers}"
  "{last.knitter.title}'s step {turns_of(last.knitter, played)}: {last.step.title}. {numbers}"
}

view Comparison(watched: Rehearsal) {
  live predicted = watched.supposed.outcome(rehearsal.turns.played)
  live difference = if rehearsal.turns.is_at_end {
    first_difference(@predicted, watched.real)
  } else {
    none
  }

  <dl>
    <dt>"Real trial"</dt>
    <dd class="real"><Ringed outcome={watched.real} difference={@difference}/></dd>
    <dt>"Your theory"</dt>
    <dd class="supposed"><Ringed outcome={@predicted} difference={@difference}/></dd>
  </dl>
  <p class="conclusion" role="status">
    if @difference is some(found) {
      <b class="bad">{wording(found, @predicted, watched.real)}</b>
    } else if rehearsal.turns.is_at_end {
      <b class="good">"Your theory and the real trial agree."</b>
    }
  </p>
}

view Ringed(outcome: Outcome, difference: Difference?) {
  live stripe = if difference is some(:wrong_stripe(at) | :missing_stripe(at) | :extra_stripe(at)) {
    at
  } else {
    none
  }

  <LooseScarf
    outcome={outcome}
    ringed_stripe={@stripe}
    is_count_ringed={difference == :wrong_count}
  />
}

fn wording(difference: Difference, predicted: Outcome, real: Outcome) -> Text {
  match difference {
    :wrong_stripe(at) => "Stripe {at + 1} differs. Your theory gives {named(predicted.stripes[at])}, but it was really {named(real.stripes[at])}."
    :missing_stripe(at) =>
      "Stripe {at + 1} is missing. Your theory doesn't give {named(real.stripes[at])}."
    :extra_stripe(at) => "Stripe {at + 1} is extra. Your theory gives {named(predicted.stripes[at])}, but the real scarf has ended."
    :wrong_count =>
      "The count differs. Your theory gives {predicted.count}, but it was really {real.count}."
  }
}

fn named(stripe: Stripe) -> Text { "{stripe.knitter.title}'s row {stripe.row}" }
