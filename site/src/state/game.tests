import test_tabs { open_tab }
import ../views/player { open_repair, scarf_in, shown }

with test_tabs

test "a number that's sent to a friend opens the scarf that it always has" {
  tab = open_repair(2027)
  expect scarf_in(tab, ".pattern") == "B30 A31 A32 32"
  expect shown(tab, ".steps.by-alba button") == "1 Read 2 Add 1 3 Knit 4 Add 1 5 Write 6 Knit"
  expect shown(tab, ".steps.by-basil button") == "1 Read 2 Add 1 3 Write 4 Read 5 Knit 6 Write"
}

test "an address that names no scarf opens the first" {
  tab = open_tab("/?scarf={each("0", "-3", "10000", "wool")}")
  expect shown(tab, "h2") == "1. Casting On"
}
