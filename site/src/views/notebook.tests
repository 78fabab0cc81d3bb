import test_tabs { css, open_tab }
import ./player { hanging_scarf, order_in, play, scarf_in, shown }

with test_tabs

test "the notebook lists each order once, newest first, and outlasts a reload" {
  tab = open_tab("/")
  for order in ["BBBBAAAA", "ABBBBAAA", "BBBBAAAA", "AB"] {
    play(tab, order)
    tab.click("New trial")
  }

  tab.reload()
  expect scarf_in(tab, ".observed") == "B4 A4 4 B4 A5 5"
  expect order_in(tab, ".entry:first-child") == "Order: Alba 1, Basil 1–4, Alba 2–4"
  tab.click("Show trial 1")
  expect hanging_scarf(tab) == "B4 A5"
}

test "each scarf has its own notebook, and a half-played trial is left behind" {
  tab = open_tab("/")
  play(tab, "AAAABBBB")
  tab.click("Scarf 8")
  expect shown(tab, "h2") == "8. The County Show"
  expect tab.count(css(".entry")) == 0
  play(tab, "AAAAAAA")
  tab.back()
  expect order_in(tab, "#trial") == "Order: nobody has moved"
  expect tab.count(css(".entry")) == 1
}
