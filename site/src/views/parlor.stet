// The room where the trial is played. What's under the cozy and behind the curtains isn't drawn
// until the player may see it.
import ../rules/knitters { Knitter }
import ../rules/trials { Stripe, turns_of }
import ../state/on_show { Mood, Thought }
import ./scarf { Patch, describe }
import ./sitter { Sitter }

const scarf_width = 90
const stripe_height = 36
const stripes_that_fit = 4

live scene = on_show.scene

pub view Parlor() {
  <svg
    class="parlor"
    id="parlor"
    class.unveiled={@scene.in_view is not none}
    viewBox="-320 0 640 320"
    role="img"
    aria-label={description()}
  >
    <Backdrop/>
    <Counter/>
    <g transform="translate(0 96)">
      if @scene.in_view is some(seen) { <HangingScarf stripes={seen.stripes}/> }
      <Curtains/>
    </g>
    for knitter in Knitter.all { <Seat knitter={knitter}/> }
    <Yarn/>
  </svg>
}

fn description() -> Text {
  seen = @scene.in_view else return "Alba and Basil, with their counter and scarf covered."
  if @scene.is_theory { "Your theory so far. {describe(seen)}" } else { describe(seen) }
}

view Seat(knitter: Knitter) {
  <g transform="translate({if knitter == :alba { -212 } else { 212 }} 296)">
    <Sitter
      knitter={knitter}
      mood={@scene.moods.of(knitter)}
      steps_taken={turns_of(knitter, @scene.played)}
    />
    <Bubble knitter={knitter}/>
  </g>
}

view Bubble(knitter: Knitter) {
  live inward = if knitter == :alba { 1 } else { -1 }

  <g class="thought by-{knitter.name}">
    <circle cx={@inward * 38} cy="-196" r="4"/>
    <circle cx={@inward * 48} cy="-209" r="6"/>
    <g transform="translate({@inward * 76} -246)">
      <ellipse rx="42" ry="31"/>
      if @scene.thoughts is some(thoughts) {
        thought = thoughts.of(knitter)
        <text class="remembered" y="3">
          if thought.number is some(number) { "{number}" } else { "…" }
        </text>
        <text class="intention" y="17">{intention(thought, @scene.moods.of(knitter))}</text>
      } else {
        <text class="remembered" y="10">"?"</text>
      }
    </g>
  </g>
}

fn intention(thought: Thought, mood: Mood) -> Text {
  next = thought.next else return "done"
  if mood == :waiting { "waiting" } else { "next: {next.title}" }
}

view Backdrop() {
  <rect class="wall" x="-320" width="640" height="320"/>
  for x in -308..320 by 40 { <rect class="wallpaper" x={x} width="16" height="262"/> }
  <rect class="floor" x="-320" y="262" width="640" height="58"/>
  <rect class="wood" x="-320" y="258" width="640" height="6"/>
  <ellipse class="rug" cy="296" rx="306" ry="22"/>
  <ellipse class="rug-braid" cy="296" rx="288" ry="16"/>
}

view Counter() {
  <g class="counter">
    <rect class="brass" x="-7" y="22" width="14" height="12" rx="3"/>
    <rect class="brass" x="-34" y="30" width="68" height="46" rx="10"/>
    <rect class="dial" x="-26" y="37" width="52" height="32" rx="5"/>
    if @scene.in_view is some(seen) { <text y="62">"{seen.count}"</text> }
  </g>
  <g class="cozy">
    <circle cy="14" r="7"/>
    <path d="M-46 76q-2 -58 46 -58t46 58z"/>
    <path fill="url(#knit-stitch)" d="M-46 76q-2 -58 46 -58t46 58z"/>
    <rect x="-31" y="48" width="62" height="19" rx="4"/>
    <text y="62">"counter"</text>
  </g>
  <rect class="wood" x="-60" y="75" width="120" height="7" rx="3"/>
}

view HangingScarf(stripes: [Stripe]) {
  // A theory can knit far more rows than any pattern has.
  live scale = F64(stripes_that_fit) / F64(max(stripes.size, stripes_that_fit))

  <g class="hanging-scarf" transform="scale({@scale}) translate({-scarf_width / 2} 0)">
    if not stripes.is_empty() {
      for x in 5..scarf_width by 8 {
        <path class="fringe" d="M{x} {stripes.size * stripe_height}v10"/>
      }
    }
    for i, stripe in stripes key i {
      <g transform="translate(0 {i * stripe_height})">
        <Patch stripe={stripe} width={scarf_width} height={stripe_height}/>
      </g>
    }
  </g>
}

view Curtains() {
  for side in [1, -1] {
    <g transform="scale({side} 1)">
      <g class="curtain">
        <path d="M0 0h76v154q-9.5 8 -19 0q-9.5 8 -19 0q-9.5 8 -19 0q-9.5 8 -19 0z"/>
        <path d="M19 0v154M38 0v154M57 0v154"/>
      </g>
    </g>
  }
  <rect class="wood" x="-84" y="-4" width="168" height="6" rx="3"/>
}

// The ball turns a little at every step, whatever that step is.
view Yarn() {
  <path class="strand" d="M-212 204C-170 320 -90 300 0 296C90 300 170 320 212 204"/>
  <g transform="translate(0 290)">
    <g class="ball" style.rotate="{@scene.played.size * 40}deg">
      <circle r="21"/>
      <path d="M-18 -10q20 0 32 24M-20 1q15 1 24 19M-10 -18q19 4 30 22M-15 13l6 -8M8 -19l-4 6"/>
    </g>
  </g>
}
