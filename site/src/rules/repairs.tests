import ./shorthand { order_of, setup_of, waits_of }

// Alba writes before she knits, and her row is wanted first.
fn verdict_on(waits: Str) -> Verdict {
  setup = setup_of(3, "RAWK", "RAKW")
  judge(setup, setup.outcome(order_of("AAAABBBB")), waits_of(waits))
}

expect verdict_on("") == :spoiled(order_of("BBBBAAAA"))
expect verdict_on("A3<B1") == :spoiled(order_of("AAABBBBA"))
expect verdict_on("A4<B1") == :reliable(order_of("AAABABBB"))
expect verdict_on("A3<B1 A4<B3") == :perfect

test "waiting for each other is found, even before the first step" {
  expect verdict_on("A4<B1 B1<A3") == :stuck(order_of("AA"))
  expect verdict_on("A1<B1 B1<A1") == :stuck([])
  expect verdict_on("A4<B4 B4<A4") == :stuck(order_of("AAABBB"))
}
