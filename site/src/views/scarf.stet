// Draws knitting. A stripe's color comes from its row number, and its stitch from its knitter.
import ../rules/trials { Outcome, Stripe }

const stripe_width = 54
const scarf_height = 40
const fringe_length = 8

// A scarf that's laid on its side, with the final count beside it.
pub view Scarf(outcome: Outcome) {
  live width = outcome.stripes.size * stripe_width + 2 * fringe_length

  <div class="scarf" role="img" aria-label={describe(outcome)}>
    <svg viewBox="0 0 {@width} {scarf_height}" width={@width}>
      for y in 5..scarf_height by 5 {
        <line class="fringe" x1="1" x2={@width - 1} y1={y} y2={y}/>
      }
      for i, stripe in outcome.stripes key i {
        <g transform="translate({fringe_length + i * stripe_width} 0)">
          <Patch stripe={stripe} width={stripe_width} height={scarf_height}/>
        </g>
      }
    </svg>
    <FinalCount count={outcome.count}/>
  </div>
}

// A scarf whose stripes run on to another line when there are many, and of which one can be ringed.
pub view LooseScarf(outcome: Outcome, ringed_stripe: Size?, is_count_ringed: Bool) {
  <div class="loose-scarf" role="img" aria-label={describe(outcome)}>
    <div>
      for i, stripe in outcome.stripes key i {
        <svg viewBox="0 0 {stripe_width} {scarf_height}" class.ringed={ringed_stripe == i}>
          <Patch stripe={stripe} width={stripe_width} height={scarf_height}/>
        </svg>
      }
    </div>
    <FinalCount count={outcome.count} is_ringed={is_count_ringed}/>
  </div>
}

view FinalCount(count: Int, is_ringed: Bool = false) {
  <span class="final-count" class.ringed={is_ringed}><small>"count"</small><b>"{count}"</b></span>
}

pub fn describe(outcome: Outcome) -> Text {
  rows = outcome.stripes.map(stripe => "{stripe.row} by {stripe.knitter.title}")
  scarf = if rows.is_empty() { "No rows" } else { "Rows {rows.join(", ")}" }
  "{scarf}. Count {outcome.count}."
}

// One stripe, with its knitter's initial and its row number.
pub view Patch(stripe: Stripe, width: Int, height: Int) {
  <g class="patch by-{stripe.knitter.name} yarn-{stripe.row % 6}">
    <rect class="wool" width={width} height={height} rx="3"/>
    if stripe.knitter == :alba {
      <rect fill="url(#knit-stitch)" width={width} height={height} rx="3"/>
    } else {
      <rect fill="url(#purl-stitch)" width={width} height={height} rx="3"/>
    }
    <g transform="translate({width / 2} {height / 2})">
      <rect class="label" x="-20" y="-9" width="40" height="18" rx="9"/>
      <circle cx="-11" r="7.5"/>
      <text class="initial" x="-11" y="3.5">{stripe.knitter.initial}</text>
      <text class="row-number" x="7" y="4.5">"{stripe.row}"</text>
    </g>
  </g>
}

// The textures that every patch refers to. The page draws this once.
pub view Stitches() {
  <svg class="stitches" aria-hidden="true">
    <pattern id="knit-stitch" width="9" height="6" patternUnits="userSpaceOnUse">
      <path class="shade" d="M0.5 0L4.5 5.5L8.5 0M0 0V6"/>
      <path class="shine" d="M2.5 0L4.5 3L6.5 0"/>
    </pattern>
    <pattern id="purl-stitch" width="9" height="6" patternUnits="userSpaceOnUse">
      <path class="shade" d="M0 4Q4.5 7 9 4"/>
      <path class="shine" d="M2 2.5Q4.5 1 7 2.5"/>
    </pattern>
  </svg>
}
