import test_tabs { css, open_tab }
import ./player { mark, order_in, play, scarf_in, shown }

with test_tabs

test "a half-marked theory is saved, but can't be checked" {
  tab = open_tab("/")
  mark(tab, "KAW", "RW")
  tab.reload()
  expect shown(tab, ".chosen") == "Knit Add 1 Write Read Write"
  expect shown(tab, ".theory-status") == "3 steps still to mark."
  expect tab.is_disabled("Check my theory")
}

test "the notebook shows what a theory would give wherever it's wrong" {
  tab = open_tab("/")
  play(tab, "AAAABBBB")
  mark(tab, "RKAW", "RAAK")
  expect scarf_in(tab, ".predicted") == "A3 B6 4"
  expect shown(tab, ".theory-status") == "This theory gets trial 1 wrong."
  mark(tab, "RAKW", "RAKW")
  expect scarf_in(tab, ".predicted") == ""
}

test "a wrong theory that fits the notebook is answered with one new trial" {
  tab = open_tab("/?scarf=2")
  play(tab, "AAAABBBB")
  mark(tab, "RAKW", "RAKW")
  for _ in 0..2 { tab.click("Check my theory") }
  expect tab.count(css(".entry")) == 2
  expect order_in(tab, "#trial") == "Order: Basil 1–3, Alba 1–4, Basil 4"
  expect scarf_in(tab, ".entry:first-child .observed") == "A7 B6 7"
  expect scarf_in(tab, ".predicted") == "B6 A6 6"
}

test "a second check points to the latest trial that's wrong, and watching it ends both toasts" {
  tab = open_tab("/?scarf=2")
  play(tab, "AAAABBBB")
  mark(tab, "RAKW", "RAKW")
  tab.click("Check my theory")
  expect tab.is_visible("Not quite. Trial 2 is a new one that shows why.")
  for order in ["BBBAAABA", "BBBBAAAA"] {
    tab.click("New trial")
    play(tab, order)
  }

  tab.click("Check my theory")
  expect tab.is_visible("Not quite. Look again at trial 3.") and tab.count(css(".toast")) == 2
  expect order_in(tab, "#trial") == "Order: Basil 1–3, Alba 1–3, Basil 4, Alba 4"
  expect tab.count(css(".entry")) == 4
  tab.click("Watch my theory on trial 3")
  expect tab.count(css(".toast")) == 0
}

test "a peek reveals the first wrong step, and locks the routine that far" {
  tab = open_tab("/?scarf=2")
  mark(tab, "", "RAKW")
  tab.click("Peek at Basil")
  expect shown(tab, ".chosen") == "Read Add 1 Write Write"
  expect tab.is_disabled("Basil 3: Knit") and not tab.is_disabled("Basil 4: Knit")
  tab.click("Peek at Basil")
  expect tab.is_disabled("Peek at Basil") and not tab.is_disabled("Peek at Alba")
}

test "the right theory is accepted" {
  tab = open_tab("/?scarf=2")
  mark(tab, "RAKW", "RAWK")
  tab.click("Check my theory")
  expect tab.has_text(css(".toast"), "That's it!")
}
