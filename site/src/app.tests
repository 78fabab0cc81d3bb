import test_tabs { css, open_tab }
import ./views/player {
  add_waits, mark, open_repair, order_in, play, save_text, saved_text, scarf_in, shown,
}

with test_tabs

test "the README's example runs as shown" {
  tab = open_tab("/")
  expect shown(tab, ".brief p").ends_with("The counter starts at 3.")
  expect scarf_in(tab, ".pattern") == "A4 B5 5"
  play(tab, "AAA")
  for label in ["Finish Basil", "Finish Alba"] { tab.click(label) }
  expect shown(tab, ".report") == "Row 4 is repeated. Row 5 is missing. The counter says 4, not 5."
  mark(tab, "RAKW", "RAKW")
  tab.click("Check my theory")
  expect tab.has_text(css(".toast"), "That's it!")
  for label in ["Basil's step 1 (Read)", "Alba's step 4 (Write)", "Check every order"] {
    tab.click(label)
  }

  expect shown(tab, ".verdict h4") == "A perfect repair!" and tab.count(css(".rosette")) == 1
}

test "a trial can be played from the keyboard, and extra presses do nothing" {
  tab = open_tab("/")
  for key in "uabnbaaaaaauurabbbbb".chars { tab.press("{key}") }
  expect order_in(tab, "#trial") == "Order: Basil 1, Alba 1–4, Basil 2–4"
  expect scarf_in(tab, ".observed") == "A4 B4 4"
}

test "the keys still work after a step has been marked" {
  tab = open_tab("/")
  tab.click("Alba 1: Read")
  tab.press("b")
  expect order_in(tab, "#trial") == "Order: Basil 1"
}

test "the keyboard can't move a knitter past a waiting point" {
  tab = open_repair(1)
  add_waits(tab, "A2<B1")
  for key in "babab".chars { tab.press("{key}") }
  expect order_in(tab, "#trial") == "Order: Alba 1–2, Basil 1"
}

test "Escape drops a half-made waiting point" {
  tab = open_repair(1)
  tab.click("Alba's step 1 (Read)")
  tab.press("escape")
  expect shown(tab, ".instruction").starts_with("Pick a step")
}

test "nobody moves while the help is open" {
  tab = open_tab("/")
  tab.click("How to play")
  for key in ["a", "shift+a"] { tab.press(key) }
  tab.click("Close")
  tab.press("b")
  expect order_in(tab, "#trial") == "Order: Basil 1"
}

test "the help explains the Finish buttons, and what's there for a stuck player" {
  tab = open_tab("/")
  tab.click("How to play")
  expect shown(tab, ".help p b")
    == "Finish Alba Finish Basil What still fits Hint Run it Watch my theory"
  expect shown(tab, ".help dl").contains("Finish Alba Shift A Finish Basil Shift B")
}

test "starting over asks first, and forgets only the open scarf" {
  open_repair(2).close()
  tab = open_repair(1)
  tab.click("Start over")
  tab.click("Cancel")
  expect shown(tab, "[data-standing=deduced]") == "1 2"
  play(tab, "AAAABBBB")
  tab.click("Start over")
  tab.click("Unravel it")
  expect shown(tab, "[data-standing=deduced]") == "2"
  expect shown(tab, ".theory-status") == "8 steps still to mark."
  expect order_in(tab, "#trial") == "Order: nobody has moved"
}

test "the browser's Back closes the question about starting over, and nothing is forgotten" {
  open_repair(2).close()
  tab = open_repair(1)
  for label in ["Scarf 2", "Start over"] { tab.click(label) }
  expect tab.is_visible("Unravel scarf 2?")
  tab.back()
  expect not tab.is_visible("Unravel scarf 2?") and shown(tab, "h2") == "1. Casting On"
  expect tab.attribute("Scarf 1", "data-tip") == "Casting On: routines found"
  expect tab.attribute("Scarf 2", "data-tip") == "Counting Chickens: routines found"
}

test "starting over clears a trial that was played while the routines were secret" {
  tab = open_tab("/")
  play(tab, "AAAABBBB")
  tab.click("Start over")
  tab.click("Unravel it")
  expect order_in(tab, "#trial") == "Order: nobody has moved"
}

test "saved progress that doesn't fit its puzzle is set aside" {
  turn_about = `["alba","basil","alba","basil","alba","basil","alba","basil"]`
  (sound, damaged) = each(
    (`"until":3`, `"until":9`),
    (`"until":3}`, `"until":3},{"waiter":"basil","step":0,"until":1}`),
    (`"trials":[]`, `"trials":[["alba"]]`),
    (`"trials":[]`, `"trials":[` + turn_about + "," + turn_about + "]"),
    (`"revealed":{"alba":4`, `"revealed":{"alba":5`),
    (`"look",`, `"knit",`),
    (`"look",`, ""),
    (`{`, "["),
  )
  tab = open_repair(1)
  add_waits(tab, "A4<B1")
  saved = saved_text(tab) else panic("nothing was saved")
  save_text(tab, saved.replace(sound, damaged))
  tab.reload()
  expect shown(tab, ".theory-status") == "8 steps still to mark."
}

test "random play never breaks the page" {
  set_time_limit(120s)
  tab = if each(true, false) { open_tab("/") } else { open_repair(1) }
  tab.run_random_steps(150)
}
