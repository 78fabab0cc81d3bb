// Where the links to other scarves lead.
import ../rules/pattern_book { last_handmade, next_for_basket_button, next_for_verdict_link }
import ../rules/progress { Progress, Standing }
import ./game
import ./saves

// A handmade scarf's numbered button.
pub data Button { key number: Int, title: Text, standing: Standing }

pub live buttons = List.filled_by(last_handmade, index => {
  (title, standing) = game.title_and_standing(index + 1)
  Button { number: index + 1, title, standing }
})

pub live from_basket_button = next_for_basket_button(game.number, mended())
pub live from_verdict = next_for_verdict_link(game.number, mended())

// The scarves that both links pass over.
fn mended() -> Set<Int> {
  var found = Set<Int>()
  for scarf, saved in saves.by_scarf {
    if standing_of(scarf, saved) is :reliable | :perfect { found.add(scarf) }
  }

  found
}

// A scarf stands as its button shows, and so is unsolved if its save no longer fits. A basket scarf
// has no button, and its save is believed, since checking each would take a search for its puzzle.
fn standing_of(scarf: Int, saved: Progress) -> Standing {
  if 1 <= scarf <= last_handmade { @buttons[scarf - 1].standing } else { saved.standing }
}
