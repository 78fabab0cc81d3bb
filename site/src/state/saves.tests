import json { Sample }
import test_tabs { BrowserTab, css, open_tab }
import ../rules/pattern_book { puzzle_numbered }
import ../views/player {
  mend, play, save_text, saved_text, scarf_in, shown, storage_key, try_repair,
}

with test_tabs

// The text that the page would save for this progress.
pub fn text_for(puzzles: Map<Int, Progress>) -> Text { json.encode(Saved { puzzles }) }

// Wins scarf 1's rosette elsewhere, and saves that without the tab hearing of it.
fn win_unheard(tab: BrowserTab) {
  other = mend(1, "A4<B1", browser: "other")
  save_text(tab, saved_text(other), is_heard: false)
}

test "a tab that hasn't heard of a better result doesn't save over it" {
  tab = open_tab("/")
  win_unheard(tab)
  each(play(tab, "ABABABAB"), tab.click("Peek at Alba"), tab.click("Alba 1: Knit"))
  tab.reload()
  expect shown(tab, "[data-standing=perfect]") == "1"
  expect shown(tab, ".waits li") == "Basil's step 1 (Read) waits for Alba's step 4 (Write)."
}

test "two tabs on different scarves keep each other's progress" {
  tab = open_tab("/?scarf=2")
  win_unheard(tab)
  play(tab, "BBBBAAAA")
  tab.reload()
  expect shown(tab, "[data-standing=perfect]") == "1"
  expect scarf_in(tab, ".observed") == "B6 A7 7"
}

test "one scarf's unreadable progress doesn't take another's rosette with it" {
  tab = mend(1, "A4<B1")
  for label in ["Scarf 2", "Peek at Alba"] { tab.click(label) }
  text = saved_text(tab) else panic("nothing was saved")
  damaged = text.replace(`"peeks":1,`, `"peeks":-1,`)
  save_text(tab, damaged)
  tab.reload()
  expect shown(tab, ".theory-status") == "8 steps still to mark."
  tab.click("Peek at Alba")
  tab.reload()
  expect shown(tab, "[data-standing=perfect]") == "1"
  expect tab.stored(:local, "{storage_key}.replaced") == damaged
}

test "progress that was saved before there were hints opens intact, with none counted" {
  tab = open_tab("/")
  save_text(
    tab,
    `{"puzzles":[[1,{"trials":[["alba","alba","alba","alba","basil","basil","basil","basil"]],`
      + `"theory":{"alba":["look","knit",null,null],"basil":[null,null,null,"write"]},`
      + `"revealed":{"alba":1,"basil":0},"peeks":1,"waits":[],"standing":"unsolved"}]]}`,
  )
  tab.reload()
  expect scarf_in(tab, ".observed") == "A4 B5 5" and shown(tab, ".chosen") == "Read Knit Write"
  expect tab.is_disabled("Alba 1: Knit") and shown(tab, ".hints-taken") == "0 hints taken"
}

type Field = trials | theory | revealed | peeks | hints | waits | standing
type FirstThree = Int where 1 <= it <= 3

// A scarf's entry in the saved text, with its routines found.
fn deduced_entry(scarf: FirstThree) -> json.Tree {
  found = Progress { ..Progress(puzzle_numbered(scarf).setup), standing: :deduced }
  json.parse(json.encode((scarf, found))).tree()
}

test "an entry that's null or repeated doesn't hide those after it" {
  first = each(json.Tree.null, deduced_entry(2))
  tab = open_tab("/")
  entries = [first, deduced_entry(2), deduced_entry(3)]
  save_text(tab, json.fill(`{"puzzles": ?}`, entries))
  expect shown(tab, "[data-standing=deduced]") == "2 3"
}

test "whatever is saved for one scarf, the others keep their progress" (
  damaged: FirstThree,
  field: Field?,
  junk: Sample,
) {
  set_time_limit(120s)
  var entries = [deduced_entry(1), deduced_entry(2), deduced_entry(3)]
  if field is some(chosen) {
    expect entries[damaged - 1].put_at(["1", chosen.name], junk.tree())
  } else {
    entries[damaged - 1] = junk.tree()
  }

  tab = open_tab("/?scarf=4")
  save_text(tab, json.fill(`{"puzzles": ?}`, entries))
  tab.click("Peek at Alba")
  tab.reload()
  expect shown(tab, ".chosen") == "Read"
  for scarf in 1..=3 {
    if scarf != damaged {
      expect tab.attribute("Scarf {scarf}", "data-standing") == "deduced"
    }
  }
}

test "a scarf can be played to the end when nothing can be saved" {
  tab = open_tab("/")
  tab.set_storage_full(true)
  for button in ["Peek at Alba", "Peek at Basil"] {
    for _ in 0..4 { tab.click(button) }
  }

  tab.click("Check my theory")
  try_repair(tab, "A4<B1")
  expect shown(tab, "[data-standing=perfect]") == "1"
}
