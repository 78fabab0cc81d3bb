import test_tabs { css, open_tab }
import ./player { add_waits, hanging_scarf, open_repair, order_in, play, shown }

with test_tabs

test "the repair is locked until the routines are found" {
  tab = open_tab("/")
  expect tab.is_disabled("Mend the scarf") and tab.count(css(".steps")) == 0
  expect open_repair(1).count(css(".steps")) == 2
}

test "a knitter waits at a waiting point, and the whole room can be watched" {
  tab = open_repair(2)
  tab.click("Alba's step 1 (Read)")
  tab.click("Basil's step 3 (Write)")
  expect shown(tab, ".waits li") == "Alba's step 1 (Read) waits for Basil's step 3 (Write)."
  expect tab.attribute(css(".thread.by-alba .cord"), "d") == "M-37 92C0 92 -5 13 30 13"
  play(tab, "BB")
  expect tab.is_disabled("Move Alba")
  expect shown(tab, ".counter text, .thought text") == "5 … waiting 6 next: Write"
  play(tab, "BAAB")
  expect shown(tab, ".counter text, .thought text") == "6 7 next: Knit 6 done"
  expect hanging_scarf(tab) == "B6"
}

test "finishing stops at a waiting point, and goes on once the knitter is free" {
  tab = open_repair(2)
  add_waits(tab, "B3<A1 B4<A3")
  expect tab.is_disabled("Finish Alba")
  tab.press("shift+a")
  play(tab, "BBB")
  tab.click("Finish Alba")
  expect order_in(tab, "#trial") == "Order: Basil 1–3, Alba 1–2"
  expect tab.is_disabled("Finish Alba")
  expect shown(tab, ".mover small") == "waiting for Basil 1 step left"
  for label in ["Finish Basil", "Finish Alba"] { tab.click(label) }
  expect shown(tab, ".report") == "This one matches the pattern."
}

test "both knitters can be left waiting" {
  tab = open_repair(1)
  add_waits(tab, "A4<B1 B1<A2")
  play(tab, "A")
  expect shown(tab, ".mover small") == "waiting for Basil waiting for Alba"
  expect shown(tab, ".report") == "Each is waiting for the other, forever."
}

test "changing the waiting points restarts the trial, even from another tab" {
  tab = open_repair(1)
  play(tab, "BB")
  add_waits(open_tab("/"), "A4<B1")
  expect order_in(tab, "#trial") == "Order: nobody has moved"
  tab.click("Remove the wait at Basil's step 1 (Read)")
  expect not tab.is_disabled("Move Basil")
}

test "a first pick can be moved or taken back" {
  tab = open_repair(1)
  tab.click("Alba's step 1 (Read)")
  tab.click("Alba's step 3 (Knit)")
  expect shown(tab, ".steps [aria-pressed=true] b") == "3"
  tab.click("Alba's step 3 (Knit)")
  expect shown(tab, ".steps [aria-pressed=true], .waits li") == ""
}

test "a first pick isn't carried to a scarf that has fewer steps" {
  open_repair(1).close()
  tab = open_repair(5)
  tab.click("Alba's step 8 (Write)")
  tab.click("Scarf 1")
  tab.click("Basil's step 1 (Read)")
  expect shown(tab, ".waits li") == ""
  expect shown(tab, ".instruction").starts_with("Before Basil's step 1")
}

test "waiting points don't reach the notebook's trials, and open trials aren't noted" {
  tab = open_repair(1)
  add_waits(tab, "A4<B1")
  play(tab, "AAAABBBB")
  tab.click("Work out the routines")
  play(tab, "BBBBAAAA")
  expect shown(tab, ".observed .patch") == "B4 A5"
  tab.reload()
  expect shown(tab, ".waits li") == "Basil's step 1 (Read) waits for Alba's step 4 (Write)."
}
