// The trials that have been played, newest first.
import icons { Icon }
import ../rules/trials { Order }
import ../state/deduction
import ../state/game
import ../state/on_show
import ../state/trial
import ./scarf { Scarf }
import ./timeline { Timeline }

pub view Notebook() {
  <section class="panel notebook">
    <h3>"Notebook"</h3>
    if game.progress.trials.is_empty() {
      <p class="muted">
        "Each finished trial is written down here. Try letting Alba go from start to finish, and "
        "then try having Basil interrupt her."
      </p>
    } else {
      <ol>
        for i, order in reverse game.progress.trials key i { <Entry number={i + 1} order={order}/> }
      </ol>
    }
  </section>
}

view Entry(number: Int, order: Order) {
  // As a live value, this doesn't have every entry drawn again at each move.
  live is_current = order == on_show.scene.order

  <li class="entry" aria-current={@is_current}>
    <button class="icon small" aria-label="Show trial {number}" on.click={trial.show(order)}>
      "{number}"
    </button>
    <div class="order"><Timeline order={order} taken={order.size} scale={0.8}/></div>
    if game.workbook.outcome(order) is some(outcome) {
      <div class="observed"><Scarf outcome={outcome}/></div>
    }
    if deduction.supposed is not none and not game.is_deduced {
      <button
        class="small watch"
        id="watch-{number}"
        aria-label="Watch my theory on trial {number}"
        on.click={on_show.watch_theory(number)}
      >
        <Icon name={icons.play}/>"Watch my theory"
      </button>
    }
    if deduction.wrong_prediction(order) is some(predicted) {
      <div class="predicted bad">
        <span><Icon name={icons.x}/>" Your theory would give"</span>
        <Scarf outcome={predicted}/>
      </div>
    }
  </li>
}
