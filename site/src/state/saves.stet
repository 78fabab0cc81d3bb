// The progress that the browser keeps, by scarf. It's given as it was found, so it may not fit its
// puzzle, until game.stet has opened it in a Workbook.
import json { Json }
import storage
import ../rules/progress { Progress }

data Saved { puzzles: Map<Int, Progress> = Map() }
Saved is Json

live saved = storage.slot("two-knitters", Saved {}, from_text: try_read_saved)

pub live by_scarf = @saved.value.puzzles

fn try_read_saved(text: Str) -> Saved? {
  read_saved(text) catch _ { none }
}

// Reads each scarf's entry by itself, so that one which can't be read costs only that scarf.
fn read_saved(text: Str) -> Saved {
  var found = Saved {}
  for entry in json.parse(text).at("puzzles").items() {
    alone = json.try_decode<Saved>(json.fill(`{"puzzles": [?]}`, entry.tree())) else continue
    for scarf, its_progress in alone.puzzles { found.puzzles[scarf] = its_progress }
  }

  found
}

// Replaces a scarf's progress with what `update` makes of the newest that's saved, since another
// tab may have got further than this one has heard.
pub fn change<R: Owned>(scarf: Int, update: pure fn(Progress?) -> (Progress, R)) -> R {
  @saved.change(it => {
    (changed, answer) = update(it.puzzles.get(scarf))
    it.puzzles[scarf] = changed
    answer
  })
}

pub fn forget(scarf: Int) {
  @saved.change(it => it.puzzles.retain((other, _) => other != scarf))
}
