// What happens when the knitters take their steps in a given order.
import ./knitters { Knitter, Pair, Routine, Step, routine }

pub type Count = Int where it >= 0

// Who moves at each turn. It names no steps, so it can't put a knitter's own steps out of order.
pub type Order = List<Knitter>

pub fn turns_of(knitter: Knitter, order: [Knitter]) -> Size {
  claim result == order.count_of(knitter)

  order.count(mover => mover == knitter)
}

// All that a trial depends on, apart from its order.
pub data Setup { start: Count, routines: Pair<Routine> }

// Reads each routine from its initials, as in "RAKW".
pub fn setup_of(start: Count, alba: Str, basil: Str) -> Setup {
  Setup { start, routines: Pair { alba: routine(alba), basil: routine(basil) } }
}

pub data Move { knitter: Knitter, step: Step }
pub data Stripe { knitter: Knitter, row: Count }

// All that the player is shown of a trial.
pub data Outcome { stripes: List<Stripe>, count: Count }

// The state of things partway through a trial.
pub data Room { counter: Count, remembered: Pair<Count>, stripes: List<Stripe> }

pub fn Setup.length(self, knitter: Knitter) -> Size { @routines.of(knitter).size }

pub fn Setup.has_finished(self, knitter: Knitter, order: [Knitter]) -> Bool {
  turns_of(knitter, order) >= @length(knitter)
}

// Whether each knitter gets exactly one turn for each of their steps.
pub fn Setup.is_complete(self, order: [Knitter]) -> Bool {
  claim result
    == (order.count_of(:alba) == @routines.alba.size
      and order.count_of(:basil) == @routines.basil.size)

  turns_of(:alba, order) == @length(:alba) and turns_of(:basil, order) == @length(:basil)
}

// The step that's taken at each turn. A turn that goes to a knitter who has finished is skipped.
pub fn Setup.moves(self, order: [Knitter]) -> List<Move> {
  claim every knitter: Knitter {
    steps_by(knitter, result) == first_steps(@routines.of(knitter), order.count_of(knitter))
  }

  claim result == moves_in(self, order)
  claim if @is_complete(order) { result.map(move => move.knitter) == order }

  var moves = List<Move>()
  var turns = Pair<Size> { alba: 0, basil: 0 }
  for turn, knitter in order {
    invariant every each: Knitter {
      turns.of(each) == order[..turn].count_of(each)
        and steps_by(each, moves) == first_steps(@routines.of(each), turns.of(each))
    }

    if @routines.of(knitter).get(turns.of(knitter)) is some(step) {
      moves.push(Move { knitter, step })
    }

    turns.of(knitter) += 1
  }

  moves
}

spec fn steps_by(knitter: Knitter, moves: [Move]) -> [Step] {
  moves.filter(move => move.knitter == knitter).map(move => move.step)
}

spec fn first_steps(routine: [Step], count: Int) -> [Step] { routine[..min(count, routine.size)] }

// Each turn goes to the first step that its knitter hasn't taken yet.
pub spec fn moves_in(setup: Setup, order: [Knitter]) -> [Move] {
  knitter = order.last() else return []
  earlier = order[..order.size - 1]
  step =
    setup.routines.of(knitter).get(earlier.count_of(knitter)) else return moves_in(setup, earlier)
  moves_in(setup, earlier) + [Move { knitter, step }]
}

// These three say what the steps mean, by tracing each number back to where it came from.

// The counter holds the starting count, or else what the latest writer had in mind.
pub spec fn count_after(start: Int, moves: [Move]) -> Int {
  last = moves.last() else return start
  earlier = moves[..moves.size - 1]
  if last.step == :write {
    in_mind(last.knitter, start, earlier)
  } else {
    count_after(start, earlier)
  }
}

// A knitter has in mind what they last read, or else 0, plus one for each time they've added since.
pub spec fn in_mind(knitter: Knitter, start: Int, moves: [Move]) -> Int {
  last = moves.last() else return 0
  earlier = moves[..moves.size - 1]
  if last == Move { knitter, step: :look } { return count_after(start, earlier) }
  in_mind(knitter, start, earlier) + if last == Move { knitter, step: :add } { 1 } else { 0 }
}

// Each knit adds one stripe at the end, with the number that its knitter had in mind.
pub spec fn stripes_after(start: Int, moves: [Move]) -> [(Knitter, Int)] {
  last = moves.last() else return []
  earlier = moves[..moves.size - 1]
  if last.step != :knit { return stripes_after(start, earlier) }
  stripes_after(start, earlier) + [(last.knitter, in_mind(last.knitter, start, earlier))]
}

pub spec fn as_pairs(stripes: [Stripe]) -> [(Knitter, Int)] {
  stripes.map(stripe => (stripe.knitter, Int(stripe.row)))
}

fn Room.perform(edit self, move: Move) {
  // A knitter can't change what the other remembers, or what has been knitted already.
  claim @remembered.of(move.knitter.other()) == (old @remembered).of(move.knitter.other())
  claim (old @stripes).is_prefix_of(@stripes)

  knitter = move.knitter
  match move.step {
    :look => @remembered.of(knitter) = @counter
    :add => @remembered.of(knitter) += 1
    :knit => @stripes.push(Stripe { knitter, row: @remembered.of(knitter) })
    :write => @counter = @remembered.of(knitter)
  }
}

// Plays an order from the very start. A knitter who hasn't read the counter yet remembers 0.
pub fn Setup.room_after(self, order: [Knitter]) -> Room {
  claim if @moves(order).all(move => move.step != :write) { result.counter == @start }
  claim result.stripes.size == @moves(order).count(move => move.step == :knit)
  claim result.counter == count_after(@start, moves_in(self, order))
  claim as_pairs(result.stripes) == stripes_after(@start, moves_in(self, order))
  claim every knitter: Knitter {
    result.remembered.of(knitter) == in_mind(knitter, @start, moves_in(self, order))
  }

  var room = Room { counter: @start, remembered: Pair { alba: 0, basil: 0 }, stripes: [] }
  moves = @moves(order)
  for taken, move in moves {
    invariant room.counter == count_after(@start, moves[..taken])

    // After each move, the scarf is the spec's too.
    invariant as_pairs(room.stripes) == stripes_after(@start, moves[..taken])
    invariant every knitter: Knitter {
      room.remembered.of(knitter) == in_mind(knitter, @start, moves[..taken])
    }

    room.perform(move)
  }

  room
}

pub fn Setup.outcome(self, order: [Knitter]) -> Outcome {
  claim result.count == count_after(@start, moves_in(self, order))
  claim as_pairs(result.stripes) == stripes_after(@start, moves_in(self, order))

  // No number comes from nowhere, such as an earlier trial.
  spec highest = @start + @moves(order).count(move => move.step == :add)
  claim result.count <= highest and result.stripes.all(stripe => stripe.row <= highest)

  proof numbers_are_bounded(@start, @moves(order))
  room = @room_after(order)
  Outcome { stripes: room.stripes, count: room.counter }
}

proof fn numbers_are_bounded(start: Count, moves: [Move]) {
  spec highest = start + moves.count(move => move.step == :add)
  claim count_after(start, moves) <= highest
  claim every knitter: Knitter { in_mind(knitter, start, moves) <= highest }
  claim stripes_after(start, moves).all(stripe => stripe.1 <= highest)

  if moves.size > 0 { numbers_are_bounded(start, moves[..moves.size - 1]) }
}
