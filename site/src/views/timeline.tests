import test_tabs { css, open_tab }
import ./player { play }

test "each bead is in its knitter's lane, at its turn" with test_tabs {
  tab = open_tab("/")
  play(tab, "BAB")
  tab.click("Undo")
  expect tab.texts(css(`[transform="translate(31 41)"] > .by-basil.taken`)) == ["1"]
  expect tab.texts(css(`[transform="translate(57 13)"] > .by-alba.taken`)) == ["1"]
  expect tab.texts(css(`[transform="translate(83 41)"] > .by-basil:not(.taken)`)) == ["2"]
}
