import test_tabs { css, open_tab }
import ./player { play, shown }

with test_tabs

test "the stripes and the counter stay hidden until the last step" {
  tab = open_tab("/")
  for turn in "BABABBAA".chars {
    expect shown(tab, ".counter text, .hanging-scarf .patch") == ""
    play(tab, "{turn}")
    expect shown(tab, ".thought") == "? ?"
  }

  expect shown(tab, ".counter text, .hanging-scarf .patch") == "4 B4 A4"
  expect tab.attribute(css(".parlor"), "aria-label") == "Rows 4 by Basil, 4 by Alba. Count 4."
  tab.click("Undo")
  expect shown(tab, ".counter text, .hanging-scarf .patch") == ""
}

test "the knitters' faces give nothing away before the end" {
  (order, mood) = each(("AAAABBB", "pleased"), ("BAAAABB", "dismayed"))
  tab = open_tab("/")
  play(tab, order)
  expect tab.count(css("[data-mood=busy]")) == 2
  play(tab, "B")
  expect tab.count(css("[data-mood={mood}]")) == 2
}
