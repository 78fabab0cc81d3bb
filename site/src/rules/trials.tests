import ./shorthand { order_of, written }

test "knitters who take turns count every row" {
  setup = setup_of(3, "RAKW", "RAKAKW")
  expect written(setup.outcome(order_of("AAAABBBBBB"))) == "A4 B5 B6 = 6"
  expect written(setup.outcome(order_of("BBBBBBAAAA"))) == "B4 B5 A6 = 6"
}

test "reading before the other has written repeats a row, and the last write wins" {
  setup = setup_of(3, "RAKW", "RAKAKW")
  expect written(setup.outcome(order_of("ABBBBBBAAA"))) == "B4 B5 A4 = 4"
  expect written(setup.outcome(order_of("BAAAABBBBB"))) == "A4 B4 B5 = 5"
}

test "writing before knitting can swap rows while the count stays right" {
  expect written(setup_of(0, "RAWK", "RAKW").outcome(order_of("AAABBBBA"))) == "B2 A1 = 2"
}

test "a knitter who never reads counts from nothing" {
  expect written(setup_of(7, "AKW", "K").outcome(order_of("AAAB"))) == "A1 B0 = 1"
}

test "a turn for a knitter who has finished does nothing" {
  expect written(setup_of(3, "RAKW", "RAKW").outcome(order_of("AAAAAAAA"))) == "A4 = 4"
}
