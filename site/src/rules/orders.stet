// Lists the interleavings of two routines. Every check of "all the orders" rests on this.
import ./knitters { Knitter, Pair }
import ./trials { Order, Setup }

// Every order in which each knitter has the given number of turns.
pub fn interleavings(alba_turns: Size, basil_turns: Size) -> List<Order> {
  claim every order: Order {
    result.has(order)
      == (order.count_of(:alba) == alba_turns and order.count_of(:basil) == basil_turns)
  }

  claim result.all_distinct(order => order)
  claim is_alphabetical(result)

  if alba_turns == 0 and basil_turns == 0 { return [[]] }
  var orders = List<Order>()
  if alba_turns > 0 {
    orders += led_by(:alba, interleavings(alba_turns - 1, basil_turns))
  }

  if basil_turns > 0 {
    orders += led_by(:basil, interleavings(alba_turns, basil_turns - 1))
  }

  orders
}

fn led_by(first: Knitter, rests: [Order]) -> List<Order> {
  claim every order: Order {
    result.has(order) == (order.size > 0 and order[0] == first and rests.has(order[1..]))
  }

  claim if rests.all_distinct(rest => rest) { result.all_distinct(order => order) }
  claim if is_alphabetical(rests) { is_alphabetical(result) }

  rests.map(rest => [first] + rest)
}

pub fn all_orders(setup: Setup) -> List<Order> {
  claim every order: Order { result.has(order) == setup.is_complete(order) }
  claim result.all_distinct(order => order)

  interleavings(setup.length(:alba), setup.length(:basil))
}

// The order in which one knitter finishes before the other begins.
pub fn uninterrupted_order(first: Knitter, turns: Pair<Size>) -> Order {
  claim every knitter: Knitter { result.count_of(knitter) == turns.of(knitter) }

  List.filled(turns.of(first), first) + List.filled(turns.of(first.other()), first.other())
}

// The order that changes knitter least often, since that's the easiest example to follow.
pub fn simplest(orders: [Order]) -> Order? {
  claim if result is some(order) { orders.has(order) } else { orders.is_empty() }

  orders.min_by(order => handovers(order))
}

// Of the orders that pass a slow test, the one that changes knitter least often, and then the first
// in the alphabet. No later order is tested.
pub fn simplest_where(orders: [Order], passes: fn(Order) -> Bool) -> Order? {
  proved require is_alphabetical(orders)
  claim if result is some(order) { orders.has(order) and passes(order) }
  claim every other in orders {
    if passes(other) {
      result is some(order) and (order == other or is_simpler(order, other))
    }
  }

  ranked = orders.sorted_by(order => handovers(order))
  prove every j in 0..ranked.size {
    every i in 0..j { is_simpler(ranked[i], ranked[j]) }
  }

  ranked.first_where(order => passes(order))
}

pub spec fn is_simpler(one: Order, other: Order) -> Bool {
  handovers(one) < handovers(other)
    or (handovers(one) == handovers(other) and is_earlier(one, other))
}

// Whether one order has an A where the other has a B, at the first turn where they differ.
spec fn is_earlier(one: [Knitter], other: [Knitter]) -> Bool {
  if one.is_empty() or other.is_empty() { return false }
  if one[0] == other[0] { is_earlier(one[1..], other[1..]) } else { one[0] == :alba }
}

spec fn is_alphabetical(orders: [Order]) -> Bool {
  every j in 0..orders.size {
    every i in 0..j { is_earlier(orders[i], orders[j]) }
  }
}

fn handovers(order: [Knitter]) -> Int {
  claim result == range_list(1, order.size).count(turn => order[turn] != order[turn - 1])

  var count = 0
  for turn in 1..order.size {
    if order[turn] != order[turn - 1] { count += 1 }
  }

  count
}
