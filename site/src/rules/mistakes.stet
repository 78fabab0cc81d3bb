// Puts into words how an outcome differs from the one that's wanted.
import ./trials { Outcome, Stripe }

pub fn mistakes(outcome: Outcome, wanted: Outcome) -> List<Text> {
  claim result.is_empty() == (outcome == wanted)

  var found = List<Text>()
  if outcome.stripes != wanted.stripes {
    found = miscounted_rows(outcome.stripes, wanted.stripes)
    if found.is_empty() { found.push(misplaced_rows(outcome.stripes, wanted.stripes)) }
  }

  if outcome.count != wanted.count {
    found.push("The counter says {outcome.count}, not {wanted.count}.")
  }

  found
}

fn miscounted_rows(stripes: [Stripe], wanted: [Stripe]) -> List<Text> {
  var found = List<Text>()
  for row in Set.of((rows(stripes) + rows(wanted)).sorted()) {
    times = stripes.count(stripe => stripe.row == row)
    if not rows(wanted).has(row) {
      found.push("Row {row} isn't in the pattern.")
    } else if times == 0 {
      found.push("Row {row} is missing.")
    } else if times > 1 {
      found.push("Row {row} is repeated.")
    }
  }

  found
}

// What's wrong with a scarf that has each wanted row exactly once.
fn misplaced_rows(stripes: [Stripe], wanted: [Stripe]) -> Text {
  if rows(stripes) != rows(wanted) { return "The rows are out of order." }
  "They knitted each other's rows."
}

fn rows(stripes: [Stripe]) -> List<Int> { stripes.map(stripe => Int(stripe.row)) }
