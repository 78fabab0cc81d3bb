import ./pattern_book { handmade }
import ./shorthand { order_of, waits_of }

// A workbook whose routines have been found by peeking.
fn deduced(puzzle: Puzzle) -> Workbook {
  var book = Workbook(puzzle, none)
  for knitter in Knitter.all {
    while book.can_peek(knitter) { book.peek(knitter) }
  }

  _ = book.check_theory()
  book
}

test "a handmade puzzle's repair can be entered one waiting point at a time, and is perfect" {
  set_time_limit(120s)
  puzzle = handmade[each(0..handmade.size)]
  var book = deduced(puzzle)
  for wait in puzzle.proposed_repair() { book.add_wait(wait) }
  expect book.check_repair() == :perfect
}

test "a wait for a step that doesn't exist is refused, since it would never end" {
  var book = deduced(handmade[0])
  for wait in waits_of("A4<B1 A5<B1 A1<B5") { book.add_wait(wait) }
  expect book.progress.waits == waits_of("A4<B1")
}

test "the notebook takes only finished trials" {
  var book = Workbook(handmade[0], none)
  for order in ["", "AAAABBB", "AAAABBBBB", "ABABABAB"] { book.record(order_of(order)) }
  expect book.progress.trials == [order_of("ABABABAB")]
}
