// The player's theory of the two routines, and how it's compared with the truth.
import ./knitters { Knitter, Pair, Routine, Step, max_steps }
import ./orders { all_orders, simplest }
import ./trials { Order, Outcome, Setup }

// A guess at each step, or none where the player hasn't made one yet.
pub type Theory = Pair<List<Step?>>

pub fn blank_theory(truth: Setup) -> Theory {
  Pair {
    alba: List<Step?>.filled(truth.length(:alba), none),
    basil: List<Step?>.filled(truth.length(:basil), none),
  }
}

// The setup that a theory describes, or none while it still has blanks.
pub fn supposed_setup(theory: Theory, truth: Setup) -> Setup? {
  claim if result is some(setup) {
    setup.start == truth.start
      and theory.alba == setup.routines.alba.map(step => some(step))
      and theory.basil == setup.routines.basil.map(step => some(step))
  }

  claim if theory.alba.size <= max_steps and theory.basil.size <= max_steps {
    (result is none) == (theory.alba.has(none) or theory.basil.has(none))
  }

  Setup {
    start: truth.start,
    routines: Pair { alba: try filled_in(theory.alba), basil: try filled_in(theory.basil) },
  }
}

fn filled_in(guesses: [Step?]) -> Routine? {
  var steps = List<Step>()
  for guess in guesses { steps.push(try guess) }
  Routine.of(steps)
}

// An order whose outcome the guess gets wrong, or none if no trial could tell it from the truth.
// A theory is judged only by what a player can see, so nobody is marked down for a hidden detail.
pub fn telling_order(truth: Setup, guess: Setup) -> Order? {
  claim if guess == truth { result is none }
  claim if result is some(order) {
    truth.is_complete(order) and truth.outcome(order) != guess.outcome(order)
  }

  claim if result is none {
    every order: Order {
      if truth.is_complete(order) { truth.outcome(order) == guess.outcome(order) }
    }
  }

  simplest(all_orders(truth).filter(order => truth.outcome(order) != guess.outcome(order)))
}

// Where a theory's scarf first parts from the real one. Stripes are counted from 0.
pub type Difference = wrong_stripe(Size) | missing_stripe(Size) | extra_stripe(Size) | wrong_count

pub fn first_difference(predicted: Outcome, real: Outcome) -> Difference? {
  spec ours = predicted.stripes
  spec theirs = real.stripes
  claim match result {
    none => predicted == real
    some(:wrong_stripe(at)) =>
      at < ours.size and at < theirs.size and ours[..at] == theirs[..at] and ours[at] != theirs[at]
    some(:missing_stripe(at)) => at < theirs.size and ours == theirs[..at]
    some(:extra_stripe(at)) => at < ours.size and ours[..at] == theirs
    some(:wrong_count) => ours == theirs and predicted.count != real.count
  }

  for at, stripe in predicted.stripes {
    if at == real.stripes.size { return :extra_stripe(at) }
    if stripe != real.stripes[at] { return :wrong_stripe(at) }
  }

  if predicted.stripes.size < real.stripes.size { return :missing_stripe(predicted.stripes.size) }
  if predicted.count != real.count { :wrong_count } else { none }
}
