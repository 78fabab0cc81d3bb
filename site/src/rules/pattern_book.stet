// The puzzles, by number. The first few are written by hand, and the rest come from their numbers.
import random
import ./knitters { Knitter, Step, routine }
import ./orders { interleavings }
import ./puzzles { Puzzle, goes_wrong, has_perfect_repair }
import ./trials { setup_of, turns_of }

pub const last_number = 9999

pub type PuzzleNumber = Int where 1 <= it <= last_number

const handmade: List<Puzzle> = [
  Puzzle {
    title: "Casting On",
    story: "One row each, and four steps to do it in. What could possibly go wrong?",
    setup: setup_of(3, "RAKW", "RAKW"),
    pattern: [:alba, :basil],
  },
  Puzzle {
    title: "Counting Chickens",
    story: "Somebody is claiming a row a little before it exists.",
    setup: setup_of(5, "RAKW", "RAWK"),
    pattern: [:basil, :alba],
  },
  Puzzle {
    title: "On a Roll",
    story: "Alba has two rows to knit, and hates to stop for the counter.",
    setup: setup_of(0, "RAKAWK", "RAKW"),
    pattern: [:alba, :alba, :basil],
  },
  Puzzle {
    title: "Just to Be Sure",
    story: "Each of them does one thing twice, to be on the safe side. It isn't the safe side.",
    setup: setup_of(8, "RAWKW", "RAWRK"),
    pattern: [:alba, :basil],
  },
  Puzzle {
    title: "The Sandwich",
    story: "Basil's row goes between two of Alba's, so this time both will have to be patient.",
    setup: setup_of(11, "RAKWRAKW", "RAWK"),
    pattern: [:alba, :basil, :alba],
  },
  Puzzle {
    title: "Idle Hands",
    story: "One of them fiddles with the counter, and swears that it changes nothing.",
    setup: setup_of(16, "RWAKW", "RAWKAWK"),
    pattern: [:basil, :basil, :alba],
  },
  Puzzle {
    title: "The Last Word",
    story: "Alba doubts her own memory, and still likes to have the last word.",
    setup: setup_of(20, "RAWRKW", "RAWKRAWK"),
    pattern: [:basil, :alba, :basil],
  },
  Puzzle {
    title: "The County Show",
    story: "Four rows, turn and turn about, and the judges will count every one.",
    setup: setup_of(28, "RAWKRAKW", "RAKWRAWK"),
    pattern: [:alba, :basil, :alba, :basil],
  },
]

pub const last_handmade = handmade.size

// Routines that knit and count correctly, as long as nobody interrupts.
const habits: List<Text> = [
  "RAKW", "RAWK", "RAWKW", "RAWRK", "RWAKW", "RWAWK", "RAKAKW", "RAKAWK", "RAKWRW", "RAWKRW",
  "RAWRKW", "RAKWAKW", "RAKWAWK", "RAWKAKW", "RAWKAWK", "RAKAWRK", "RAKAWKW", "RWAKAKW",
  "RAKWRAKW", "RAKWRAWK", "RAWKRAKW", "RAWKRAWK", "RAWRKAKW", "RAWRKAWK",
]

// Every way to give each knitter one row or two.
const patterns: List<List<Knitter>> =
  interleavings(1, 1) + interleavings(1, 2) + interleavings(2, 1) + interleavings(2, 2)

// The first later handmade scarf that hasn't been mended, or else the basket's next.
pub fn next_for_verdict_link(current: PuzzleNumber, mended: Set<Int>) -> Int {
  // While a later scarf is still to do, the link skips none of them, and opens none that's mended.
  claim every later in (current + 1)..=last_number {
    if not mended.has(later) { current < result <= later and not mended.has(result) }
  }

  // With no later handmade scarf to do, it agrees with the basket button.
  claim if every later in (current + 1)..=last_handmade { mended.has(later) } {
    result == next_for_basket_button(current, mended)
  }

  for candidate in (current + 1)..=last_handmade {
    if not mended.has(candidate) { return candidate }
  }

  next_for_basket_button(current, mended)
}

// The next puzzle from the basket that hasn't been mended, so that a player can carry on there.
pub fn next_for_basket_button(current: PuzzleNumber, mended: Set<Int>) -> Int {
  claim last_handmade < result <= last_number
  claim every other in (last_handmade + 1)..=last_number {
    if other != current and not mended.has(other) { result != current and not mended.has(result) }
  }

  // None that's still to do is skipped.
  claim every later in (max(current, last_handmade) + 1)..=last_number {
    if not mended.has(later) { current < result <= later }
  }

  for candidate in (max(current, last_handmade) + 1)..=last_number {
    if not mended.has(candidate) { return candidate }
  }

  // After the last number, the basket starts again.
  for candidate in (last_handmade + 1)..current {
    if not mended.has(candidate) { return candidate }
  }

  last_handmade + 1
}

// A number always gives the same puzzle, so that it can be saved, or sent to a friend.
pub fn puzzle_numbered(number: PuzzleNumber) -> Puzzle {
  // The tests try `is_fair` on each of the handmade ones.
  claim if number > last_handmade { goes_wrong(result) and has_perfect_repair(result) }

  if handmade.get(number - 1) is some(puzzle) { return puzzle }

  // The pattern is drawn only once, or those that are easiest to satisfy would crowd out the rest.
  var dice = random.new(number)
  pattern = patterns[dice.below(patterns.size)]
  loop {
    puzzle = random_puzzle(pattern, edit dice)
    if puzzle.is_fair() { return puzzle }
  }
}

fn random_puzzle(pattern: [Knitter], edit dice: random.Rng) -> Puzzle {
  alba = random_habit(:alba, pattern, edit dice)
  basil = random_habit(:basil, pattern, edit dice)
  Puzzle {
    title: "From the Basket",
    story: "The knitters have picked up new habits, and neither will own up to them.",
    setup: setup_of(dice.below(40), alba, basil),
    pattern,
  }
}

// A habit that has the knitter's rows, and reads the counter for each time that they take over.
fn random_habit(knitter: Knitter, pattern: [Knitter], edit dice: random.Rng) -> Text {
  var stints = 0
  for i, owner in pattern {
    if owner == knitter and pattern.get(i + 1) != knitter { stints += 1 }
  }

  suitable = habits.filter(habit => {
    times_in(habit, :knit) == turns_of(knitter, pattern) and times_in(habit, :look) >= stints
  })

  suitable[dice.below(suitable.size)]
}

fn times_in(habit: Str, step: Step) -> Int { routine(habit).count(other => other == step) }
