// The two routines side by side, with a thread between them for each waiting point.
import icons { Icon }
import ../rules/knitters { Knitter, StepId }
import ../rules/waits { Wait }
import ../state/game
import ../state/repair
import ../state/stage
import ./step_icon { StepIcon }

// This is a step's height and the gap below it, as wait_editor.css sets them.
const row_height = 36

pub view WaitEditor() {
  <div class="editor">
    <Steps knitter={:alba}/>
    <Threads/>
    <Steps knitter={:basil}/>
  </div>
}

view Steps(knitter: Knitter) {
  live is_invited = repair.picked is some(first) and first.knitter != knitter

  <div class="steps by-{knitter.name}" class.invited={@is_invited}>
    <h4>{knitter.title}</h4>
    for index, step in stage.open_routine(knitter) key index {
      id = StepId { knitter, index }
      <button
        aria-label={step_name(knitter, index)}
        aria-pressed={repair.picked == id}
        on.click={repair.pick(id)}
      >
        <b>"{index + 1}"</b>
        <StepIcon step={step}/>
        {step.title}
      </button>
    }
  </div>
}

view Threads() {
  live rows = max(game.workbook.length(:alba), game.workbook.length(:basil))

  <svg class="threads" viewBox="-40 0 80 {@rows * row_height}" aria-hidden="true">
    for wait in stage.waits key (wait.waiter, wait.step, wait.until) { <Thread wait={wait}/> }
  </svg>
}

// It runs from a knot at the step that must finish to a pause sign at the step that waits.
view Thread(wait: Wait) {
  live side = if wait.waiter == :alba { -1 } else { 1 }
  live from = wait.until * row_height + 20
  live to = wait.step * row_height + 13

  <g class="thread by-{wait.waiter.name}" transform="scale({@side} 1)">
    <path class="cord" d="M-37 {@from}C0 {@from} -5 {@to} 30 {@to}"/>
    <circle cx="-37" cy={@from} r="3.5"/>
    <circle cx="31" cy={@to} r="9"/>
    <path class="pause" d="M28.5 {@to - 4}v8m5 0v-8"/>
  </g>
}

pub view Instruction() {
  <p class="instruction" role="status">
    if repair.picked is some(StepId { knitter: waiter, index }) {
      <b>
        "Before {step_name(waiter, index)}, which of {waiter.other().title}'s must be finished?"
      </b>
    } else {
      "Pick a step that should wait, and then the other knitter's step that it waits for."
    }
  </p>
}

pub view WaitList() {
  <ul class="waits" aria-label="Waiting points" tabindex="-1">
    for wait in stage.waits key (wait.waiter, wait.step, wait.until) {
      waiting = step_name(wait.waiter, wait.step)
      <li class="by-{wait.waiter.name}">
        <Icon name={icons.circle_pause}/>
        <span>"{waiting} waits for {step_name(wait.waiter.other(), wait.until)}."</span>
        <button
          class="ghost icon small"
          aria-label="Remove the wait at {waiting}"
          on.click={repair.remove(wait)}
        >
          <Icon name={icons.x}/>
        </button>
      </li>
    }
  </ul>
}

fn step_name(knitter: Knitter, index: Size) -> Text {
  "{knitter.title}'s step {index + 1} ({stage.open_routine(knitter)[index].title})"
}
