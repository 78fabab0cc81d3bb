import test_tabs { open_tab }
import ./player { order_in, play, scarf_in, shown }

with test_tabs

test "a trial's mistakes are told only once both knitters have finished" {
  tab = open_tab("/")
  expect scarf_in(tab, ".pattern") == "A4 B5 5"
  play(tab, "ABABABA")
  expect shown(tab, ".mover small") == "finished 1 step left"
  expect shown(tab, ".report") == "Choose who moves. You'll see the scarf when both finish."
  play(tab, "B")
  expect shown(tab, ".report") == "Row 4 is repeated. Row 5 is missing. The counter says 4, not 5."
}

test "a new trial starts from the same count" {
  tab = open_tab("/")
  for _ in 0..2 {
    play(tab, "AAAABBBB")
    expect shown(tab, ".report") == "This one matches the pattern."
    tab.click("New trial")
  }
}

test "a knitter who has finished can't move until a step is undone" {
  tab = open_tab("/")
  expect tab.is_disabled("Undo")
  play(tab, "AAAA")
  expect tab.is_disabled("Move Alba")
  tab.click("Undo")
  expect not tab.is_disabled("Move Alba")
}

test "undone turns can be redone, until a different one is taken" {
  tab = open_tab("/")
  play(tab, "AABA")
  for label in ["Undo", "Undo", "Redo"] { tab.click(label) }
  expect order_in(tab, "#trial") == "Order: Alba 1–2, Basil 1"
  expect shown(tab, "#trial .bead") == "1 2 1 3"
  play(tab, "B")
  expect order_in(tab, "#trial") == "Order: Alba 1–2, Basil 1–2"
  expect tab.is_disabled("Redo")
}
