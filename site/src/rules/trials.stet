// What happens when the knitters take their steps in a given order.
import ./knitters { Knitter, Pair, Routine, Step }

pub type Count = Int where it >= 0

// Who moves at each turn. It names no steps, so it can't put a knitter's own steps out of order.
pub type Order = List<Knitter>

pub fn turns_of(knitter: Knitter, order: [Knitter]) -> Size {
  claim result == order.count_of(knitter)

  order.count(mover => mover == knitter)
}

// All that a trial depends on, apart from its order.
pub data Setup { start: Count, routines: Pair<Routine> }

pub data Move { knitter: Knitter, step: Step }
pub data Stripe { knitter: Knitter, row: Count }

// All that the player is shown of a trial.
pub data Outcome { stripes: List<Stripe>, count: Count }

// The state of things partway through a trial.
pub data Room { counter: Count, remembered: Pair<Count>, stripes: List<Stripe> }

pub fn Setup.length(self, knitter: Knitter) -> Size { @routines.of(knitter).size }

pub fn Setup.has_finished(self, knitter: Knitter, order: [Knitter]) -> Bool {
  turns_of(knitter, order) >= @length(knitter)
}

// Whether each knitter gets exactly one turn for each of their steps.
pub fn Setup.is_complete(self, order: [Knitter]) -> Bool {
  turns_of(:alba, order) == @length(:alba) and turns_of(:basil, order) == @length(:basil)
}

// The step that's taken at each turn. A turn that goes to a knitter who has finished is skipped.
pub fn Setup.moves(self, order: [Knitter]) -> List<Move> {
  claim every knitter: Knitter {
    steps_by(knitter, result) == first_steps(@routines.of(knitter), order.count_of(knitter))
  }

  var moves = List<Move>()
  var turns = Pair<Size> { alba: 0, basil: 0 }
  for turn, knitter in order {
    invariant every each: Knitter {
      turns.of(each) == order[..turn].count_of(each)
        and steps_by(each, moves) == first_steps(@routines.of(each), turns.of(each))
    }

    if @routines.of(knitter).get(turns.of(knitter)) is some(step) {
      moves.push(Move { knitter, step })
    }

    turns.of(knitter) += 1
  }

  moves
}

spec fn steps_by(knitter: Knitter, moves: [Move]) -> [Step] {
  moves.filter(move => move.knitter == knitter).map(move => move.step)
}

spec fn first_steps(routine: [Step], count: Int) -> [Step] { routine[..min(count, routine.size)] }

fn Room.perform(edit self, move: Move) {
  // A knitter can't change what the other remembers, or what has been knitted already.
  claim @remembered.of(move.knitter.other()) == (old @remembered).of(move.knitter.other())
  claim (old @stripes).is_prefix_of(@stripes)

  knitter = move.knitter
  match move.step {
    :look => @remembered.of(knitter) = @counter
    :add => @remembered.of(knitter) += 1
    :knit => @stripes.push(Stripe { knitter, row: @remembered.of(knitter) })
    :write => @counter = @remembered.of(knitter)
  }
}

// Plays an order from the very start. A knitter who hasn't read the counter yet remembers 0.
pub fn Setup.room_after(self, order: [Knitter]) -> Room {
  claim if @moves(order).all(move => move.step != :write) { result.counter == @start }
  claim result.stripes.size == @moves(order).count(move => move.step == :knit)

  var room = Room { counter: @start, remembered: Pair { alba: 0, basil: 0 }, stripes: [] }
  for move in @moves(order) { room.perform(move) }
  room
}

pub fn Setup.outcome(self, order: [Knitter]) -> Outcome {
  room = @room_after(order)
  Outcome { stripes: room.stripes, count: room.counter }
}
