import test_tabs { css, open_tab }
import ../rules/pattern_book { puzzle_numbered }
import ./player { add_wait, hanging_scarf, open_repair, order_in, play, scarf_in, shown }

with test_tabs

test "the notebook lists each order once, newest first, and outlasts a reload" {
  tab = open_tab("/")
  for order in ["BBBBAAAA", "ABBBBAAA", "BBBBAAAA", "AB"] {
    play(tab, order)
    tab.click("New trial")
  }

  tab.reload()
  expect scarf_in(tab, ".observed") == "B4 A4 4 B4 A5 5"
  expect order_in(tab, ".entry:first-child") == "Order: Alba 1, Basil 1–4, Alba 2–4"
  tab.click("Show trial 1")
  expect hanging_scarf(tab) == "B4 A5"
}

test "each scarf has its own notebook, and a half-played trial is left behind" {
  tab = open_tab("/")
  play(tab, "AAAABBBB")
  tab.click("Scarf 8")
  expect shown(tab, "h2") == "8. The County Show"
  expect tab.count(css(".entry")) == 0
  play(tab, "AAAAAAA")
  tab.back()
  expect order_in(tab, "#trial") == "Order: nobody has moved"
  expect tab.count(css(".entry")) == 1
}

test "the basket always has another scarf" {
  tab = open_tab("/")
  tab.click("Another from the basket")
  tab.click("Another from the basket")
  expect shown(tab, "h2") == "10. From the Basket"
  expect shown(tab, ".brief p").contains("new habits, and neither will own up to them.")
}

test "the basket passes over a scarf that has been mended" {
  from = each(1, 9999)
  tab = open_repair(9)
  for wait in puzzle_numbered(9).proposed_repair() { add_wait(tab, wait) }
  tab.click("Check every order")
  expect shown(tab, ".verdict h4") == "A perfect repair!"
  tab.visit("/?scarf={from}")
  tab.click("Another from the basket")
  expect shown(tab, "h2") == "10. From the Basket"
}

test "a number that's sent to a friend opens the scarf that it always has" {
  tab = open_repair(2027)
  expect scarf_in(tab, ".pattern") == "B30 A31 A32 32"
  expect shown(tab, ".steps.by-alba button") == "1 Read 2 Add 1 3 Knit 4 Add 1 5 Write 6 Knit"
  expect shown(tab, ".steps.by-basil button") == "1 Read 2 Add 1 3 Write 4 Read 5 Knit 6 Write"
}

test "an address that names no scarf opens the first" {
  tab = open_tab("/?scarf={each("0", "-3", "10000", "wool")}")
  expect shown(tab, "h2") == "1. Casting On"
}
