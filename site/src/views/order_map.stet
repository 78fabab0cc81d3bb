// A map of all the orders. Each is a path from the top left peg to the bottom right one, which goes
// across for Alba's steps and down for Basil's. A waiting point fences off a corner.
import ../rules/knitters { Knitter }
import ../rules/waits { Wait, position_after }
import ../state/game
import ../state/stage
import ../state/trial
import ./step_icon { StepIcon }

const spacing = 30
const half = spacing / 2

// How far the board reaches past its outermost pegs.
const rim = 9

pub view OrderMap() {
  live width = game.workbook.length(:alba) * spacing
  live height = game.workbook.length(:basil) * spacing
  live here = position_after(trial.order)

  <figure class="map">
    <svg viewBox="-32 -32 {@width + 44} {@height + 44}" role="img" aria-label="A map of the orders">
      <rect
        class="board"
        x={-rim}
        y={-rim}
        width={@width + 2 * rim}
        height={@height + 2 * rim}
        rx="7"
      />
      <Axes/>
      for x in 0..=@width by spacing {
        for y in 0..=@height by spacing { <circle class="peg" cx={x} cy={y} r="2.2"/> }
      }
      for wait in stage.waits key (wait.waiter, wait.step, wait.until) { <Fence wait={wait}/> }
      <circle class="goal" cx={@width} cy={@height} r="6"/>
      <polyline class="route" points={route(trial.order)}/>
      <circle class="here" cx={@here.alba * spacing} cy={@here.basil * spacing} r="6"/>
    </svg>
    <figcaption>
      "An order is a path: across for Alba, down for Basil. Waits fence it in."
    </figcaption>
  </figure>
}

view Axes() {
  for i, step in stage.open_routine(:alba) key i {
    <g class="axis by-alba" transform="translate({i * spacing + half} -22)">
      <StepIcon step={step} x="-8" y="-8" width="16" height="16"/>
    </g>
  }
  for i, step in stage.open_routine(:basil) key i {
    <g class="axis by-basil" transform="translate(-22 {i * spacing + half})">
      <StepIcon step={step} x="-8" y="-8" width="16" height="16"/>
    </g>
  }
}

// Covers the pegs at which the waiter would have gone on too soon.
view Fence(wait: Wait) {
  live from = wait.step * spacing + half
  live length = game.workbook.length(wait.waiter) * spacing + rim - @from
  live depth = rim + wait.until * spacing + half

  match wait.waiter {
    :alba => <rect class="fence by-alba" x={@from} y={-rim} width={@length} height={@depth}/>
    :basil => <rect class="fence by-basil" x={-rim} y={@from} width={@depth} height={@length}/>
  }
}

fn route(order: [Knitter]) -> Text {
  pegs = List.filled_by(order.size + 1, turns => position_after(order[..turns]))
  pegs.map(peg => "{peg.alba * spacing},{peg.basil * spacing}").join(" ")
}
