import ./drawn_games { Draw, workbook_of }
import ./knitters { Step, initials, routine }
import ./pattern_book { puzzle_numbered }
import ./shorthand { order_of }
import ./workbook { Workbook }

fn spelled(order: [Knitter]) -> Text { order.map(turn => turn.initial).join("") }

fn written(hint: Hint?) -> Text {
  match hint else return "none" {
    :missing_trial(order) => "missing {spelled(order)}"
    :ruled_out(step) => "ruled out {step.knitter.initial}{step.index + 1}"
    :deducible(step) => "deducible {step.knitter.initial}{step.index + 1}"
    :telling_trial(order) => "telling {spelled(order)}"
    :nothing_more => "nothing more"
  }
}

// A dot leaves a step as it is.
fn mark(edit book: Workbook, knitter: Knitter, marks: Str) {
  for index, initial in marks.bytes {
    if initial != '.' { book.guess(knitter, index, routine("{Char(initial)}")[0]) }
  }
}

fn hint_on(scarf: Int, trials: Str, alba: Str, basil: Str) -> Text {
  var book = Workbook(puzzle_numbered(scarf), none)
  for order in trials.words() { book.record(order_of(order)) }
  mark(edit book, :alba, alba)
  mark(edit book, :basil, basil)
  written(book.take_hint())
}

test hint_on {
  1, "", "KKKK", ""                                        => "missing AAAABBBB"
  1, "BBBBAAAA", "", ""                                    => "missing AAAABBBB"
  1, "AAAABBBB ABABABAB", "", ""                           => "missing BBBBAAAA"
  1, "AAAABBBB BBBBAAAA", "", ""                           => "deducible A1"
  1, "AAAABBBB BBBBAAAA", "RA..", "R..."                   => "deducible B2"
  1, "AAAABBBB BBBBAAAA", "....", ".K.."                   => "ruled out B2"
  1, "AAAABBBB BBBBAAAA", "..RR", "K..."                   => "ruled out A3"
  1, "AAAABBBB BBBBAAAA", "RAWK", "RA.."                   => "telling AAABBBBA"
  1, "AAAABBBB BBBBAAAA", "RAKK", "RAWW"                   => "telling AAABBBBA"
  1, "AAAABBBB BBBBAAAA AAABBBBA", "RAWK", "RA.."          => "ruled out A3"
  1, "AAAABBBB BBBBAAAA AAABBBBA", "RAKW", "RAKW"          => "telling BBBAAAAB"
  1, "AAAABBBB BBBBAAAA AAABBBBA BBBAAAAB", "RAKW", "RAKW" => "nothing more"
  4, "AAAAABBBBB BBBBBAAAAA", "", ""                       => "telling AAAABBBBBA"
  8, "AAAAAAAABBBBBBBB BBBBBBBBAAAAAAAA", "", ""           => "telling AAAAAAABBBBBBBBA"
}

test "no hint is given or counted once the routines are found" {
  var book = Workbook(puzzle_numbered(1), none)
  for knitter in Knitter.all { mark(edit book, knitter, "RAKW") }
  expect book.check_theory() == :accepted
  expect book.take_hint() is none and book.progress.hints == 0
}

fn marks_in(book: Workbook, knitter: Knitter) -> Text {
  book.progress.theory.of(knitter)
    .map(guess => guess.map(step => initials([step])) else ".")
    .join("")
}

// The player does as each hint says, so that the later kinds are reached too.
test "each hint is the model's, until no trial can tell more" (
  draw: Draw,
  marks: List<(Knitter, u8, Step)>,
) {
  set_time_limit(120s)
  var game = draw.game()
  var book = workbook_of(game)
  truth = Pair { alba: draw.alba, basil: draw.basil }
  for (knitter, index, step) in marks {
    book.guess(knitter, Int(index) % book.length(knitter), step)
  }

  loop {
    hint = book.take_hint() else panic("the routines aren't found yet")
    expect written(hint) == game.hint([marks_in(book, :alba), marks_in(book, :basil)])
    if hint == :nothing_more { break }
    if hint.named_step() is some(StepId { knitter, index }) {
      book.guess(knitter, index, truth.of(knitter)[index])
    }

    if hint.suggested_order() is some(order) {
      book.record(order)
      game.notebook.push(spelled(order))
    }
  }
}
