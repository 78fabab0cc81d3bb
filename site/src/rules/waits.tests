import ./shorthand { order_of, waits_of }
import ./trials { setup_of }

test "a knitter waits until the other has finished the named step, and no longer" {
  waits = waits_of("A2<B2")
  expect not obeys(order_of("BAB"), waits)
  expect obeys(order_of("BAAB"), waits)
}

test "a step has only one waiting point" {
  expect with_wait(waits_of("A4<B1 B2<A1"), waits_of("A3<B1")[0]) == waits_of("B2<A1 A3<B1")
}

test "a player can't enter a step that doesn't exist, or two waiting points at one step" {
  setup = setup_of(3, "RAKW", "RAKWRW")
  expect can_be_entered(waits_of("A4<B6 A4<B1 B6<A1"), setup)
  expect not can_be_entered(waits_of(each("A5<B1", "B1<A5", "A4<B1 B2<A1 A2<B1")), setup)
}

test "finishing takes one knitter to their last step, or to the first wait that holds them" {
  (knitter, before, waits, after) = each(
    (Knitter.alba, "", "", "AAAA"),
    (:basil, "ABA", "", "ABABBBBB"),
    (:alba, "AAAAB", "", "AAAAB"),
    (:alba, "", "B1<A1", ""),
    (:alba, "", "B1<A4 B2<A2", "A"),
    (:alba, "BA", "B1<A2 B2<A4", "BAAA"),
    (:alba, "BB", "B1<A2 B2<A4", "BBAAAA"),
    (:basil, "", "B6<A1", "BBBBBB"),
    (:basil, "A", "B1<A1", "A"),  // This order has already gone past a waiting point.
  )
  setup = setup_of(3, "RAKW", "RAKWRW")
  expect after_finishing(knitter, order_of(before), setup, waits_of(waits)) == order_of(after)
}
