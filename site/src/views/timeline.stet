// An order, drawn as beads on a thread that runs between Alba's lane and Basil's.
import ../rules/knitters { Knitter, Pair, Routine, Step }
import ../rules/trials { Order, turns_of }
import ../state/game
import ../state/stage
import ./step_icon { StepIcon }

const label_width = 18
const spacing = 26

// The beads after the first `taken` are drawn as still to come. They show the steps of the
// `supposed` routines if there are any, and otherwise what's known of the true ones.
pub view Timeline(order: Order, taken: Size, scale: F64 = 1.0, supposed: Pair<Routine>? = none) {
  live routines = supposed else stage.open_setup?.routines
  live turns = game.workbook.length(:alba) + game.workbook.length(:basil)
  live width = label_width + @turns * spacing

  <svg
    class="timeline"
    viewBox="0 0 {@width} 54"
    width={F64(@width) * scale}
    role="img"
    aria-label="Order: {describe(order[..taken])}"
  >
    for knitter in Knitter.all {
      <g class="lane by-{knitter.name}" transform="translate(0 {lane_y(knitter)})">
        <text x="6" y="4">{knitter.initial}</text>
        for turn in 0..@turns { <circle cx={turn_x(turn)} r="2"/> }
      </g>
    }
    for turn in 1..order.size {
      (from, to) = (lane_y(order[turn - 1]), lane_y(order[turn]))
      <line x1={turn_x(turn - 1)} y1={from} x2={turn_x(turn)} y2={to}/>
    }
    for turn, knitter in order key turn {
      step = turns_of(knitter, order[..turn])
      kind = if @routines is some(known) { known.of(knitter).get(step) } else { none }
      <g transform="translate({turn_x(turn)} {lane_y(knitter)})">
        <Bead knitter={knitter} step={step} kind={kind} is_taken={turn < taken}/>
      </g>
    }
  </svg>
}

view Bead(knitter: Knitter, step: Size, kind: Step?, is_taken: Bool) {
  <g class="bead by-{knitter.name}" class.taken={is_taken}>
    <circle r="11.5"/>
    if kind is some(known) {
      <StepIcon step={known} x="-7" y="-7" width="14" height="14"/>
    } else {
      <text y="4.5">"{step + 1}"</text>
    }
  </g>
}

fn turn_x(turn: Int) -> Int { label_width + spacing / 2 + turn * spacing }

fn lane_y(knitter: Knitter) -> Int {
  if knitter == :alba { 13 } else { 41 }
}

// Puts an order into words, as in "Alba 1–3, Basil 1, Alba 4".
pub fn describe(order: [Knitter]) -> Text {
  if order.is_empty() { return "nobody has moved" }

  var runs = List<Text>(), run_start: Size = 0
  for turn, knitter in order {
    if order.get(turn + 1) == knitter { continue }
    first = turns_of(knitter, order[..run_start]) + 1
    last = turns_of(knitter, order[..=turn])
    runs.push("{knitter.title} {if first == last { "{first}" } else { "{first}–{last}" }}")
    run_start = turn + 1
  }

  runs.join(", ")
}
