import ./knitters { Pair, routine }
import ./pattern_book { last_handmade, puzzle_numbered }
import ./shorthand { order_of, waits_of }

// A workbook whose routines have been found by peeking.
fn deduced(puzzle: Puzzle) -> Workbook {
  var book = Workbook(puzzle, none)
  for knitter in Knitter.all {
    while book.can_peek(knitter) { book.peek(knitter) }
  }

  _ = book.check_theory()
  book
}

test "a handmade puzzle's repair can be entered one waiting point at a time, and is perfect" {
  set_time_limit(120s)
  puzzle = puzzle_numbered(each(1..=last_handmade))
  var book = deduced(puzzle)
  for wait in puzzle.proposed_repair() { book.add_wait(wait) }
  expect book.check_repair() == :perfect
}

test "a wait for a step that doesn't exist is refused, since it would never end" {
  var book = deduced(puzzle_numbered(1))
  for wait in waits_of("A4<B1 A5<B1 A1<B5") { book.add_wait(wait) }
  expect book.progress.waits == waits_of("A4<B1")
}

test "the notebook takes only finished trials" {
  var book = Workbook(puzzle_numbered(1), none)
  for order in ["", "AAAABBB", "AAAABBBBB", "ABABABAB"] { book.record(order_of(order)) }
  expect book.progress.trials == [order_of("ABABABAB")]
}

test "a peek at a theory that's right so far reveals the whole routine, and counts once" {
  var book = Workbook(puzzle_numbered(2), none)
  for index, step in routine("RAWK") { book.guess(:basil, index, step) }
  for _ in 0..2 { book.peek(:basil) }
  expect book.progress.revealed == Pair { alba: 0, basil: 4 } and book.progress.peeks == 1
}

test "a revealed step can't be marked again" {
  var book = Workbook(puzzle_numbered(1), none)
  book.peek(:alba)
  for index in 0..2 { book.guess(:alba, index, :write) }
  expect book.progress.theory.alba == [some(:look), some(:write), none, none]
}

test "a worse repair doesn't lose the best result" {
  var book = deduced(puzzle_numbered(2))
  for (waits, standing) in [
    ("B3<A1", Standing.deduced),
    ("B4<A1", :reliable),
    ("A1<B1", :reliable),
    ("B3<A1 B4<A3", :perfect),
    ("B4<A1", :perfect),
  ] {
    for wait in copy book.progress.waits { book.remove_wait(wait) }
    for wait in waits_of(waits) { book.add_wait(wait) }
    _ = book.check_repair()
    expect book.progress.standing == standing
  }
}

test "a repair doesn't get round working out the routines" {
  var book = Workbook(puzzle_numbered(2), none)
  for wait in waits_of("B3<A1 B4<A3") { book.add_wait(wait) }
  _ = book.check_repair()
  expect not book.is_deduced()
}
