// Makes all 9,999 scarves, which shows that the search ends for each number, and checks that no
// number's puzzle has changed. People have sent those numbers, and saved progress under them.
import codec
import parallel
import sha256
import ../site/src/rules/knitters { initials }
import ../site/src/rules/pattern_book { last_number, puzzle_numbered }

// This was taken from the first version of the page. If it no longer matches, put the generator
// back, and give any new scarves new numbers.
const first_digest = "85718399ac43030b2b77af71acba4e06aed3426798753b3323566e8814f7bd5d"

fn main() -> u8 {
  lines = parallel.filled_by(last_number, index => line_for(index + 1))
  digest = codec.hex(sha256.sha256(lines.join("")))
  if digest == first_digest { return 0 }
  Log.line("A scarf's number now gives a different puzzle.")
  1
}

// A puzzle's starting count, routines and pattern, as in "3 RAKW RAKW AB".
fn line_for(number: Int) -> Text {
  puzzle = puzzle_numbered(number)
  routines = puzzle.setup.routines
  pattern = puzzle.pattern.map(knitter => knitter.initial).join("")
  "{puzzle.setup.start} {initials(routines.alba)} {initials(routines.basil)} {pattern}\n"
}
