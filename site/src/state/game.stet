// The puzzle that's open, and the progress on it. Only this file may fetch a puzzle or make a
// Workbook, as package.stet says.
import router
import ../rules/pattern_book { PuzzleNumber, puzzle_numbered }
import ../rules/progress { Standing }
import ../rules/puzzles { Puzzle }
import ../rules/workbook { Workbook }
import ./saves

pub live number: PuzzleNumber = number_in_address() else 1

// This has the secret routines, so other files get only these parts of it, and the workbook.
live puzzle = puzzle_numbered(@number)
pub live title = @puzzle.title
pub live story = @puzzle.story
pub live start = @puzzle.setup.start
pub live wanted = @puzzle.wanted()
pub live workbook = workbook_for(@number, @puzzle)
pub live progress = @workbook.progress
pub live is_deduced = @workbook.is_deduced()

fn number_in_address() -> PuzzleNumber? {
  text = try router.query("scarf")
  PuzzleNumber.of(try text.to_int())
}

fn workbook_for(puzzle_number: Int, its_puzzle: Puzzle) -> Workbook {
  Workbook(its_puzzle, saves.by_scarf.get(puzzle_number))
}

pub fn title_and_standing(puzzle_number: PuzzleNumber) -> (Text, Standing) {
  its_puzzle = puzzle_numbered(puzzle_number)
  (its_puzzle.title, workbook_for(puzzle_number, its_puzzle).progress.standing)
}

// Changes the progress on the open puzzle, and saves it.
pub fn change<R: Owned>(update: pure fn(edit Workbook) -> R) -> R {
  open_puzzle = @puzzle
  saves.change(@number, saved => {
    var newest = Workbook(open_puzzle, saved)
    answer = update(edit newest)
    (newest.progress, answer)
  })
}
