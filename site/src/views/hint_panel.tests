import test_tabs { BrowserTab, css, open_tab }
import ./player { mark, open_repair, open_with_both_trials, play, shown }

with test_tabs

fn total(tab: BrowserTab) -> Text { shown(tab, ".total b") }

test "the total needs both uninterrupted trials, and then follows the notebook and the peeks" {
  tab = open_tab("/")
  for order in ["BBBBAAAA", "AAAABBBB"] {
    expect shown(tab, ".total").contains("needs both uninterrupted trials") and total(tab) == ""
    play(tab, order)
    tab.click("New trial")
  }

  expect shown(tab, ".total") == "4 pairs of routines fit what you've seen."
  mark(tab, "KKKK", "WWWW")
  expect total(tab) == "4 pairs"
  play(tab, "AAABBBBA")
  expect total(tab) == "2 pairs"
  for _ in 0..3 { tab.click("Peek at Basil") }
  expect shown(tab, ".total") == "1 pair of routines fits what you've seen."
  tab.click("Scarf 2")
  expect total(tab) == ""
}

test "the total on the longest scarf" {
  tab = open_with_both_trials(8)
  expect total(tab) == "11,881 pairs"
  tab.click("Alba 1: Read")
  expect total(tab) == "11,881 pairs"
  play(tab, "AAAAAAABBBBBBBB")
  expect total(tab) == "11,881 pairs"
  play(tab, "A")
  expect total(tab) == "1,308 pairs"
}

test "nothing is offered once the routines are found" {
  tab = open_repair(1)
  tab.click("Work out the routines")
  expect tab.count(css(".total")) == 0
}
