// What one routine comes to when nobody interrupts it. An uninterrupted trial is two of these.
import ./knitters { Knitter, Step }
import ./trials { Count, Setup, Stripe, as_pairs, count_after, in_mind, moves_in, stripes_after }

pub data Solo { rows: List<Count>, count: Count }

pub fn alone(routine: [Step], start: Count) -> Solo {
  claim result.rows == solo_rows(routine, start) and result.count == solo_count(routine, start)

  var solo = Solo { rows: [], count: start }, remembered: Count = 0
  for taken, step in routine {
    // After each step, the counter, the number in mind and the rows are all the spec's.
    invariant solo.count == solo_count(routine[..taken], start)
    invariant remembered == solo_mind(routine[..taken], start)
    invariant solo.rows == solo_rows(routine[..taken], start)

    match step {
      :look => remembered = solo.count
      :add => remembered += 1
      :knit => solo.rows.push(remembered)
      :write => solo.count = remembered
    }
  }

  solo
}

pub spec fn solo_count(steps: [Step], start: Int) -> Int {
  last = steps.last() else return start
  earlier = steps[..steps.size - 1]
  if last == :write { solo_mind(earlier, start) } else { solo_count(earlier, start) }
}

spec fn solo_mind(steps: [Step], start: Int) -> Int {
  last = steps.last() else return 0
  earlier = steps[..steps.size - 1]
  if last == :look { return solo_count(earlier, start) }
  solo_mind(earlier, start) + if last == :add { 1 } else { 0 }
}

pub spec fn solo_rows(steps: [Step], start: Int) -> [Int] {
  last = steps.last() else return []
  earlier = steps[..steps.size - 1]
  if last != :knit { return solo_rows(earlier, start) }
  solo_rows(earlier, start) + [solo_mind(earlier, start)]
}

pub fn rows_by(knitter: Knitter, stripes: [Stripe]) -> List<Count> {
  claim result == rows_of(knitter, as_pairs(stripes))

  stripes.filter(stripe => stripe.knitter == knitter).map(stripe => stripe.row)
}

pub spec fn rows_of(knitter: Knitter, stripes: [(Knitter, Int)]) -> [Int] {
  stripes.filter(stripe => stripe.0 == knitter).map(stripe => stripe.1)
}

// While nobody interrupts, the second knitter just carries on from the count that the first left.
pub proof fn one_after_the_other(setup: Setup, first: Knitter, order: [Knitter]) {
  spec leader = setup.routines.of(first)
  spec follower = setup.routines.of(first.other())

  require order.size <= leader.size + follower.size
  require every turn, knitter in order { (knitter == first) == (turn < leader.size) }

  spec led = leader[..min(order.size, leader.size)]
  spec followed = follower[..order.size - led.size]
  spec handed = solo_count(led, setup.start)
  spec moves = moves_in(setup, order)
  claim order.count_of(first) == led.size and order.count_of(first.other()) == followed.size
  claim count_after(setup.start, moves) == solo_count(followed, handed)
  claim in_mind(first, setup.start, moves) == solo_mind(led, setup.start)
  claim in_mind(first.other(), setup.start, moves) == solo_mind(followed, handed)
  claim rows_of(first, stripes_after(setup.start, moves)) == solo_rows(led, setup.start)
  claim rows_of(first.other(), stripes_after(setup.start, moves)) == solo_rows(followed, handed)

  if order.size > 0 { one_after_the_other(setup, first, order[..order.size - 1]) }
}
