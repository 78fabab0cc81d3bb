// A puzzle is a pair of secret routines, and the scarf that they're meant to knit.
import ./knitters { Knitter, Pair }
import ./orders { all_orders, uninterrupted_order }
import ./repairs { judge }
import ./trials { Order, Outcome, Setup, Stripe }
import ./waits { Wait, can_be_entered, obeys, with_wait }

// `pattern` says who is meant to knit each row.
pub data Puzzle { title: Text, story: Text, setup: Setup, pattern: List<Knitter> }

// The rows carry on from the starting count with no gap or repeat, and all of them are counted.
pub fn Puzzle.wanted(self) -> Outcome {
  claim result.stripes.map(stripe => stripe.knitter) == @pattern
  claim every i, stripe in result.stripes { stripe.row == @setup.start + i + 1 }
  claim result.count == @setup.start + result.stripes.size

  start = @setup.start
  Outcome {
    stripes: List.filled_by(@pattern.size, i => Stripe {
      knitter: @pattern[i],
      row: start + 1 + i,
    }),
    count: start + @pattern.size,
  }
}

// Whether there's something to mend, and a perfect repair is known. The page offers no other
// puzzle.
pub fn Puzzle.is_fair(self) -> Bool {
  claim if result { goes_wrong(self) and has_perfect_repair(self) }

  lengths = Pair { alba: @setup.length(:alba), basil: @setup.length(:basil) }
  is_spoiled = Knitter.all.any(first => {
    @setup.outcome(uninterrupted_order(first, lengths)) != @wanted()
  })

  is_spoiled and judge(@setup, @wanted(), @proposed_repair()) == :perfect
}

pub spec fn goes_wrong(puzzle: Puzzle) -> Bool {
  any order: Order {
    puzzle.setup.is_complete(order) and puzzle.setup.outcome(order) != puzzle.wanted()
  }
}

pub spec fn has_perfect_repair(puzzle: Puzzle) -> Bool {
  any waits: List<Wait> {
    can_be_entered(waits, puzzle.setup) and judge(puzzle.setup, puzzle.wanted(), waits) == :perfect
  }
}

// Makes each step wait for as long as all the good orders do. That may still let a bad order
// through, so `judge` has the last word.
pub fn Puzzle.proposed_repair(self) -> List<Wait> {
  claim can_be_entered(result, @setup)

  wanted = @wanted()
  good_orders = all_orders(@setup).filter(order => @setup.outcome(order) == wanted)
  waits_obeyed_by(good_orders, :alba, @setup) + waits_obeyed_by(good_orders, :basil, @setup)
}

fn waits_obeyed_by(orders: [Order], waiter: Knitter, setup: Setup) -> List<Wait> {
  claim can_be_entered(result, setup) and result.all(wait => wait.waiter == waiter)

  var waits = List<Wait>()

  // An earlier step's waiting point holds back the later steps too, so `until` only ever rises.
  var until: Size = 0
  for step in 0..setup.length(waiter) {
    while until < setup.length(waiter.other()) {
      wait = Wait { waiter, step, until }
      if not orders.all(order => obeys(order, [wait])) { break }
      waits = with_wait(waits, wait)
      until += 1
    }
  }

  waits
}
