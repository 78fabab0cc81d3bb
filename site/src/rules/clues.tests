import ./drawn_games { Draw, workbook_of }
import ./knitters { initials }
import ./pattern_book { puzzle_numbered }
import ./shorthand { order_of }
import ./slow_model { Game }
import ./workbook { Workbook }

fn total(scarf: Int, trials: Str) -> Int? {
  var book = Workbook(puzzle_numbered(scarf), none)
  for order in trials.words() { book.record(order_of(order)) }
  book.clues().fitting_pairs()?.size
}

test total {
  1, ""                                  => none
  1, "AAAABBBB ABABABAB"                 => none
  1, "BBBBAAAA"                          => none
  1, "AAAABBBB BBBBAAAA"                 => 4
  1, "AAABBBBA BBBBAAAA AAAABBBB"        => 2
  4, "AAAAABBBBB BBBBBAAAAA"             => 196
  4, "AAAAABBBBB BBBBBAAAAA AAAABBBBBA"  => 28
  8, "AAAAAAAABBBBBBBB BBBBBBBBAAAAAAAA" => 11881
  8, "AAAAAAAABBBBBBBB BBBBBBBBAAAAAAAA AAAAAAABBBBBBBBA" => 1308
}

fn agrees_with_model(game: Game) -> Bool {
  pairs = workbook_of(game).clues().fitting_pairs() else return false
  expected = game.fitting() else return false
  pairs.map(pair => "{initials(pair.alba)} {initials(pair.basil)}").sorted()
    == expected.map(pair => pair.join(" ")).sorted()
}

test "the pairs that fit are the model's, whatever the routines" (draw: Draw) {
  set_time_limit(120s)
  expect agrees_with_model(draw.game())
}

test "the pairs that fit are the model's when a read of 0 can't be told from no read" {
  (alba, basil) = each(("RAKW", "RAWK"), ("AWK", "KRK"), ("RR", "AA"), ("W", "RAKAK"))
  (albas, basils) = ("A".repeat(alba.size), "B".repeat(basil.size))
  notebook = [albas + basils, basils + albas]
  expect agrees_with_model(Game { start: 0, truth: [alba, basil], revealed: [0, 0], notebook })
}
