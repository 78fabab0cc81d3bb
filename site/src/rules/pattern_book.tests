import ./knitters { Step }
import ./repairs { judge }
import ./shorthand { order_of, waits_of, written }
import ./theories { telling_order }

expect written(puzzle_numbered(5).wanted()) == "A12 B13 A14 = 14"
expect puzzle_numbered(5).proposed_repair() == waits_of("B3<A5 B4<A7 A4<B1")

test "every habit knits and counts correctly when it's left alone" {
  outcome = setup_of(3, habits[each(0..habits.size)], "").outcome(order_of("AAAAAAAA"))
  expect written(outcome) is "A4 = 4" | "A4 A5 = 5"
}

test "a handmade puzzle goes wrong as it stands, and has a perfect repair" {
  set_time_limit(120s)
  puzzle = handmade[each(0..handmade.size)]
  expect judge(puzzle.setup, puzzle.wanted(), []) is :spoiled(_)
  expect puzzle.is_fair()
  for knitter in Knitter.all {
    expect habits.any(habit => routine(habit) == puzzle.setup.routines.of(knitter))
  }
}

test "in a handmade puzzle, some trial shows up any one wrong step" {
  set_time_limit(120s)
  truth = handmade[each(0..handmade.size)].setup
  knitter = each(Knitter.alba, Knitter.basil)
  for index, step in truth.routines.of(knitter) {
    for wrong in Step.all.filter(other => other != step) {
      var guess = copy truth
      guess.routines.of(knitter)[index] = wrong
      expect telling_order(truth, guess) is not none
    }
  }
}

test "a scarf that can't go wrong isn't fair, though it needs no waiting at all" {
  puzzle = Puzzle { ..handmade[0], setup: setup_of(3, "RAKW", "R"), pattern: [:alba] }
  expect judge(puzzle.setup, puzzle.wanted(), []) == :perfect
  expect not puzzle.is_fair()
}

test "a pattern that the routines can't knit isn't fair" {
  puzzle = Puzzle { ..handmade[2], pattern: [:alba, :basil, :alba] }
  expect not puzzle.is_fair()
}

// These numbers have been sent to friends, and have progress saved under them, so a row here must
// never change. test/every_scarf.stet covers the rest.
test "a number gives the puzzle that it always has, which goes wrong as it stands" {
  set_time_limit(120s)
  (number, start, alba, basil, pattern) = each(
    (1, 3, "RAKW", "RAKW", "AB"),
    (8, 28, "RAWKRAKW", "RAKWRAWK", "ABAB"),
    (9, 29, "RAWKW", "RAWK", "AB"),
    (10, 2, "RAKAWRK", "RAKAWK", "BBAA"),
    (11, 17, "RAKW", "RAKWRAKW", "BAB"),
    (12, 37, "RAWKRW", "RAWRKAKW", "BBA"),
    (13, 5, "RWAWK", "RAWKRAKW", "BAB"),
    (14, 37, "RAWKRAWK", "RAWRKAKW", "ABBA"),
    (100, 21, "RAKW", "RAWRK", "AB"),
    (2027, 29, "RAKAWK", "RAWRKW", "BAA"),
    (9999, 13, "RAKWAWK", "RAKAWRK", "AABB"),
  )
  puzzle = puzzle_numbered(number)
  expect puzzle.setup == setup_of(start, alba, basil) and puzzle.pattern == order_of(pattern)
  expect judge(puzzle.setup, puzzle.wanted(), []) is :spoiled(_)
}

test "every pattern has a fair puzzle, so the search for one can end" {
  set_time_limit(120s)
  pattern = patterns[each(0..patterns.size)]
  var dice = random.new(1), tries = 1
  while not random_puzzle(pattern, edit dice).is_fair() {
    tries += 1
    expect tries <= 20
  }
}
