// Judges a set of waiting points by trying every order that they allow.
import ./knitters { Pair }
import ./orders { all_orders, interleavings, simplest }
import ./trials { Order, Outcome, Setup }
import ./waits { Wait, are_both_waiting, can_move, obeys, position_after }

pub type Verdict =
  | stuck(Order)  // After this order, each knitter is waiting for the other.
  | spoiled(Order)  // This order is allowed, and doesn't knit the wanted scarf.
  | reliable(ruled_out: Order)  // Nothing goes wrong, but this harmless order is forbidden.
  | perfect  // The orders that are allowed are just those that knit the wanted scarf.

pub fn judge(setup: Setup, wanted: Outcome, waits: [Wait]) -> Verdict {
  claim match result {
    :stuck(order) => is_dead_end(order, setup, waits)
      and not can_move(:alba, order, setup, waits)
      and not can_move(:basil, order, setup, waits)
    :spoiled(order) =>
      setup.is_complete(order) and obeys(order, waits) and setup.outcome(order) != wanted
    :reliable(order) =>
      setup.is_complete(order) and not obeys(order, waits) and setup.outcome(order) == wanted
    :perfect => every order: Order {
      if setup.is_complete(order) and setup.outcome(order) == wanted { obeys(order, waits) }
    }
  }

  // Once a repair has passed, no player can spoil the scarf or be left with nobody to move.
  claim if result is :reliable(_) | :perfect { always_knits(wanted, setup, waits) }
  claim if result is :reliable(_) | :perfect and waits.all(wait => wait.fits(setup)) {
    never_sticks(setup, waits)
  }

  if dead_end(setup, waits) is some(order) { return :stuck(order) }

  orders = all_orders(setup)
  spoiling = orders.filter(order => obeys(order, waits) and setup.outcome(order) != wanted)
  if simplest(spoiling) is some(order) { return :spoiled(order) }

  harmless = orders.filter(order => setup.outcome(order) == wanted and not obeys(order, waits))
  if simplest(harmless) is some(order) { :reliable(order) } else { :perfect }
}

pub spec fn always_knits(wanted: Outcome, setup: Setup, waits: [Wait]) -> Bool {
  every order: Order {
    if setup.is_complete(order) and obeys(order, waits) { setup.outcome(order) == wanted }
  }
}

pub spec fn never_sticks(setup: Setup, waits: [Wait]) -> Bool {
  every order: Order {
    if is_unfinished(order, setup) and obeys(order, waits) {
      can_move(:alba, order, setup, waits) or can_move(:basil, order, setup, waits)
    }
  }
}

spec fn is_unfinished(order: Order, setup: Setup) -> Bool {
  order.count_of(:alba) <= setup.length(:alba)
    and order.count_of(:basil) <= setup.length(:basil)
    and not setup.is_complete(order)
}

// The order is allowed, and leaves both knitters waiting with steps still to take.
spec fn is_dead_end(order: Order, setup: Setup, waits: [Wait]) -> Bool {
  order.count_of(:alba) < setup.length(:alba)
    and order.count_of(:basil) < setup.length(:basil)
    and obeys(order, waits)
    and are_both_waiting(position_after(order), waits)
}

fn dead_end(setup: Setup, waits: [Wait]) -> Order? {
  claim if result is some(order) { is_dead_end(order, setup, waits) }
  claim if result is none {
    every order: Order { not is_dead_end(order, setup, waits) }
  }

  for alba in 0..setup.length(:alba) {
    for basil in 0..setup.length(:basil) {
      if not are_both_waiting(Pair { alba, basil }, waits) { continue }
      routes = interleavings(alba, basil).filter(order => obeys(order, waits))
      if simplest(routes) is some(order) { return order }
    }
  }

  none
}
