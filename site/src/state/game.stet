// The puzzle that's open.
import ../rules/pattern_book { puzzle_numbered }

pub live puzzle = puzzle_numbered(1)
pub live setup = @puzzle.setup
pub live wanted = @puzzle.wanted()
