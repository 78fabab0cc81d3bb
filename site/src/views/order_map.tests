import test_tabs { BrowserTab, css }
import ./player { add_waits, open_repair, play, shown }

with test_tabs

fn box(tab: BrowserTab, selector: Str) -> Text {
  ["x", "y", "width", "height"].filter_map(name => tab.attribute(css(selector), name)).join(" ")
}

test "the map fences off what waiting forbids, and traces the trial" {
  tab = open_repair(3)
  add_waits(tab, "A2<B1 B3<A6")
  play(tab, "AABA")

  // Pegs are 30 apart. Basil's fence covers columns 0 and 1 from row 1 down.
  expect box(tab, ".fence.by-basil") == "-9 15 54 114"

  // Alba's covers the last column, as far down as row 2.
  expect box(tab, ".fence.by-alba") == "165 -9 24 84"
  expect tab.attribute(css(".route"), "points") == "0,0 30,0 60,0 60,30 90,30"
}

test "the tally counts the orders that can still be finished" {
  tab = open_repair(2)
  expect shown(tab, ".tally") == "70 of 70 orders can still happen."
  add_waits(tab, "B3<A1")
  expect shown(tab, ".tally") == "5 of 70 orders can still happen."
  add_waits(tab, "A1<B2")
  expect shown(tab, ".tally") == "0 of 70 orders can still happen."
}
