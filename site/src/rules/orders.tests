import ./shorthand { order_of }

expect interleavings(2, 1) == ["AAB", "ABA", "BAA"].map(initials => order_of(initials))

test "no order is listed twice" {
  (alba, basil, count) = each((0, 0, 1), (0, 3, 1), (4, 4, 70), (6, 4, 210), (8, 8, 12_870))
  orders = interleavings(alba, basil)
  expect orders.size == count
  expect Set.of(orders).size == count
}

expect simplest([order_of("ABAB"), order_of("BBAA"), order_of("ABBA")]) == order_of("BBAA")
