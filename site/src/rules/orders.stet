// Lists the interleavings of two routines. Every check of "all the orders" rests on this.
import ./knitters { Knitter }
import ./trials { Order, Setup }

// Every order in which each knitter has the given number of turns.
pub fn interleavings(alba_turns: Size, basil_turns: Size) -> List<Order> {
  claim every order: Order {
    result.has(order)
      == (order.count_of(:alba) == alba_turns and order.count_of(:basil) == basil_turns)
  }

  claim result.all_distinct(order => order)

  if alba_turns == 0 and basil_turns == 0 { return [[]] }
  var orders = List<Order>()
  if alba_turns > 0 {
    orders += led_by(:alba, interleavings(alba_turns - 1, basil_turns))
  }

  if basil_turns > 0 {
    orders += led_by(:basil, interleavings(alba_turns, basil_turns - 1))
  }

  orders
}

fn led_by(first: Knitter, rests: [Order]) -> List<Order> {
  claim every order: Order {
    result.has(order) == (order.size > 0 and order[0] == first and rests.has(order[1..]))
  }

  claim if rests.all_distinct(rest => rest) { result.all_distinct(order => order) }

  rests.map(rest => [first] + rest)
}

pub fn all_orders(setup: Setup) -> List<Order> {
  claim every order: Order { result.has(order) == setup.is_complete(order) }
  claim result.all_distinct(order => order)

  interleavings(setup.length(:alba), setup.length(:basil))
}

// The order that changes knitter least often, since that's the easiest example to follow.
pub fn simplest(orders: [Order]) -> Order? {
  claim if result is some(order) { orders.has(order) } else { orders.is_empty() }

  orders.min_by(order => handovers(order))
}

// Of the orders that pass a slow test, the one that changes knitter least often, and then the first
// in the alphabet. No later order is tested.
pub fn simplest_where(orders: [Order], passes: fn(Order) -> Bool) -> Order? {
  orders.sorted_by(order => rank(order)).first_where(order => passes(order))
}

// Alba is 0 and Basil is 1, so the turns compare as their initials do.
pub fn rank(order: [Knitter]) -> (Int, List<Int>) {
  (handovers(order), order.map(turn => Int(turn)))
}

fn handovers(order: [Knitter]) -> Int {
  var count = 0
  for turn in 1..order.size {
    if order[turn] != order[turn - 1] { count += 1 }
  }

  count
}
