import ./shorthand { order_of }
import ./trials { setup_of }

// The wanted scarf is Alba's row 4 and then Basil's row 5.
fn mistakes_after(order: Str) -> Text {
  setup = setup_of(3, "RAWRK", "RWAKW")
  mistakes(setup.outcome(order_of(order)), setup.outcome(order_of("AAAAABBBBB"))).join(" ")
}

expect mistakes_after("AAAABABBBB") == ""
expect mistakes_after("BBBBBAAAAA") == "They knitted each other's rows."
expect mistakes_after("AAAABBBBBA") == "The rows are out of order."

expect mistakes_after("BAAAAABBBB")
  == "Row 4 is repeated. Row 5 is missing. The counter says 4, not 5."

expect mistakes_after("BAAABAABBB")
  == "Row 3 isn't in the pattern. Row 5 is missing. The counter says 4, not 5."
