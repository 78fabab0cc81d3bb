// Short ways for tests to write orders, waiting points and outcomes.
import ./knitters { Knitter }
import ./trials { Order, Outcome }
import ./waits { Wait }

// Reads an order such as "ABBA".
pub fn order_of(initials: Str) -> Order {
  initials.bytes.map(initial => if initial == 'A' { Knitter.alba } else { Knitter.basil })
}

// Reads waiting points such as "A3<B1 A4<B3", where Alba's third step comes before Basil's first.
pub fn waits_of(text: Str) -> List<Wait> {
  text.bytes.words().list().map(word => Wait {
    waiter: if word[3] == 'A' { :alba } else { :basil },
    step: word[4] - '1',
    until: word[1] - '1',
  })
}

// Writes an outcome as its stripes and then its count, as in "A4 B5 = 5".
pub fn written(outcome: Outcome) -> Text {
  stripes = outcome.stripes.map(stripe => "{stripe.knitter.initial}{stripe.row}")
  "{stripes.join(" ")} = {outcome.count}"
}
