// What came of checking a repair, with the order that shows it.
import icons { Icon }
import ../rules/mistakes { mistakes }
import ../rules/pattern_book { last_handmade }
import ../rules/repairs { Verdict }
import ../rules/trials { Order, turns_of }
import ../state/game
import ../state/links
import ../state/on_show
import ./scarf { Scarf }
import ./timeline { Timeline, describe }

pub view VerdictCard(verdict: Verdict) {
  <div class="verdict" class.passed={verdict is :reliable(_) | :perfect}>
    match verdict {
      :stuck(order) => <Stuck order={order}/>
      :spoiled(order) => <Spoiled order={order}/>
      :reliable(order) => <Reliable ruled_out={order}/>
      :perfect => <Perfect/>
    }
  </div>
}

view Stuck(order: Order) {
  <h4 class="bad">"They both end up waiting"</h4>
  <p class="finding">
    "Alba waits at her step {turns_of(:alba, order) + 1}, and Basil at his step "
    "{turns_of(:basil, order) + 1}. Each needs the other to go first."
  </p>
  <Example order={order}/>
}

view Spoiled(order: Order) {
  outcome = game.workbook.outcome(order) else return

  <h4 class="bad">"This order spoils the scarf"</h4>
  <div class="spread">
    <p class="finding">{mistakes(outcome, game.wanted).join(" ")}</p>
    <Scarf outcome={outcome}/>
  </div>
  <Example order={order}/>
}

view Reliable(ruled_out: Order) {
  <div class="spread">
    <h4 class="good">"The scarf is reliable!"</h4>
    <NextScarf/>
  </div>
  <p class="finding">
    "But they wait more than they need to. This order would knit it correctly too, and your "
    "waiting points forbid it. Allow every good order to win the rosette."
  </p>
  <Example order={ruled_out}/>
}

view Perfect() {
  live trials = game.progress.trials.size.with_noun("trial", "trials")
  live peeks = game.progress.peeks.with_noun("peek", "peeks")
  live hints = game.progress.hints.with_noun("hint", "hints")

  <div class="spread">
    <Rosette/>
    <hgroup>
      <h4 class="good">"A perfect repair!"</h4>
      <p class="finding">
        "The scarf always comes out right, and nobody waits without need. "
        "It took you {@trials}, {@peeks} and {@hints}."
      </p>
    </hgroup>
    <NextScarf/>
  </div>
}

view Example(order: Order) {
  if order.is_empty() {
    <p class="example">"It happens before anyone has moved."</p>
  } else {
    <Timeline order={order} taken={order.size}/>
    <div class="spread">
      <p class="example">"The order is {describe(order)}."</p>
      <button on.click={on_show.watch_order(order)}><Icon name={icons.play}/>"Watch it"</button>
    </div>
  }
}

view NextScarf() {
  live next = links.from_verdict

  <a class="button primary" href="?scarf={@next}">
    if game.number <= last_handmade < @next { "On to the basket" } else { "Next scarf" }
    <Icon name={icons.arrow_right}/>
  </a>
}

view Rosette() {
  <svg class="rosette" viewBox="-32 -32 64 84" aria-hidden="true">
    <path class="by-alba" d="M-14 10l-10 36l11 -4l7 9l9 -38z"/>
    <path class="by-basil" d="M14 10l10 36l-11 -4l-7 9l-9 -38z"/>
    for angle in 0..360 by 30 { <circle cy="-22" r="8" transform="rotate({angle})"/> }
    <circle class="middle" r="19"/>
    <text y="5">"1st"</text>
  </svg>
}
