import ./knitters { Step }
import ./repairs { judge }
import ./shorthand { order_of, waits_of, written }
import ./theories { telling_order }

expect written(puzzle_numbered(5).wanted()) == "A12 B13 A14 = 14"
expect puzzle_numbered(5).proposed_repair() == waits_of("B3<A5 B4<A7 A4<B1")

test "every habit knits and counts correctly when it's left alone" {
  outcome = setup(3, habits[each(0..habits.size)], "").outcome(order_of("AAAAAAAA"))
  expect written(outcome) is "A4 = 4" | "A4 A5 = 5"
}

test "a handmade puzzle goes wrong as it stands, and has a perfect repair" {
  set_time_limit(120s)
  puzzle = handmade[each(0..handmade.size)]
  expect judge(puzzle.setup, puzzle.wanted(), []) is :spoiled(_)
  expect puzzle.is_fair()
  for knitter in Knitter.all {
    expect habits.any(habit => routine(habit) == puzzle.setup.routines.of(knitter))
  }
}

test "in a handmade puzzle, some trial shows up any one wrong step" {
  set_time_limit(120s)
  truth = handmade[each(0..handmade.size)].setup
  knitter = each(Knitter.alba, Knitter.basil)
  for index, step in truth.routines.of(knitter) {
    for wrong in Step.all.filter(other => other != step) {
      var guess = copy truth
      guess.routines.of(knitter)[index] = wrong
      expect telling_order(truth, guess) is not none
    }
  }
}

test "a pattern that the routines can't knit isn't fair" {
  puzzle = Puzzle { ..handmade[2], pattern: [:alba, :basil, :alba] }
  expect not puzzle.is_fair()
}

test "a puzzle from the basket goes wrong as it stands, and is the same every time" {
  set_time_limit(120s)
  number = each(9, 10, 11, 12, 13, 14, 100, 2027, last_number)
  puzzle = puzzle_numbered(number)
  expect judge(puzzle.setup, puzzle.wanted(), []) is :spoiled(_)
  expect puzzle == puzzle_numbered(number)
}

test "every pattern has a fair puzzle, so the search for one can end" {
  set_time_limit(120s)
  pattern = patterns[each(0..patterns.size)]
  var dice = random.new(1), tries = 1
  while not random_puzzle(pattern, edit dice).is_fair() {
    tries += 1
    expect tries <= 20
  }
}
