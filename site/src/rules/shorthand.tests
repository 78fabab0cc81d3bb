// Short ways for tests to write setups, orders and outcomes.
import ./knitters { Knitter, Pair, routine }
import ./trials { Order, Outcome, Setup }

pub fn setup_of(start: u8, alba: Str, basil: Str) -> Setup {
  Setup { start, routines: Pair { alba: routine(alba), basil: routine(basil) } }
}

// Reads an order such as "ABBA".
pub fn order_of(initials: Str) -> Order {
  initials.bytes.map(initial => if initial == 'A' { Knitter.alba } else { Knitter.basil })
}

// Writes an outcome as its stripes and then its count, as in "A4 B5 = 5".
pub fn written(outcome: Outcome) -> Text {
  stripes = outcome.stripes.map(stripe => "{stripe.knitter.initial}{stripe.row}")
  "{stripes.join(" ")} = {outcome.count}"
}
