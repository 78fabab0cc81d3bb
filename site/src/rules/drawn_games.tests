// Games on which the tests compare the real total and hints with the slow model's.
import ./knitters { Knitter, Step, initials }
import ./puzzles { Puzzle }
import ./shorthand { order_of }
import ./slow_model { Game }
import ./trials { setup_of }
import ./workbook { Workbook }

pub type Short = List<Step> where 1 <= it.size <= 4
pub type Few = List<u8> where it.size <= 3
pub type Low = u8 where it <= 3

// Any steps will do for the truth, however odd. A low start is easily taken for a number in mind.
pub data Draw { start: Low, alba: Short, basil: Short, peeks: (Low, Low), trials: Few }

// A game that has both uninterrupted trials, and perhaps a few more.
pub fn Draw.game(self) -> Game {
  var game = Game {
    start: @start,
    truth: [initials(@alba), initials(@basil)],
    revealed: [Int(@peeks.0) % (@alba.size + 1), Int(@peeks.1) % (@basil.size + 1)],
    notebook: [],
  }

  orders = game.orders()
  for order in game.uninterrupted() { game.notebook.push(order) }
  for pick in @trials { game.notebook.push(orders[Int(pick) % orders.size]) }
  game
}

// The same game, as the real code has it.
pub fn workbook_of(game: Game) -> Workbook {
  setup = setup_of(game.start, game.truth[0], game.truth[1])
  var book = Workbook(Puzzle { title: "", story: "", setup, pattern: [] }, none)
  for order in game.notebook { book.record(order_of(order)) }
  for who, knitter in Knitter.all {
    for _ in 0..game.revealed[who] { book.peek(knitter) }
  }

  book
}
