import test_tabs { BrowserTab, css, wait }
import ./player {
  add_waits, counter_and_scarf, hanging_scarf, mend, open_repair, order_in, scarf_in, shown,
  try_repair,
}
import ./screens { expect_in_view, phone, use_screen }

with test_tabs

test "a repair that's too loose is shown an order that spoils the scarf" {
  tab = mend(2, "B3<A1")
  expect shown(tab, ".verdict h4") == "This order spoils the scarf"
  expect shown(tab, ".finding") == "The rows are out of order."
  expect shown(tab, ".example") == "The order is Basil 1–3, Alba 1–4, Basil 4."
  expect scarf_in(tab, ".verdict") == "A7 B6 7"
  expect hanging_scarf(tab) == "A7 B6"
}

test "a repair that's too tight is shown an order that leaves both waiting" {
  tab = mend(2, "B3<A1 A2<B3")
  expect shown(tab, ".finding").starts_with("Alba waits at her step 1, and Basil at his step 3.")
  expect shown(tab, ".example") == "The order is Basil 1–2."
  expect shown(tab, ".intention") == "waiting waiting"
  add_waits(tab, "A1<B1")
  expect shown(tab, ".example") == ""
  tab.click("Check every order")
  expect shown(tab, ".example") == "It happens before anyone has moved."
}

test "a reliable repair can be made perfect, and the best result is kept" {
  tab = mend(2, "B4<A1")
  expect shown(tab, ".verdict h4") == "The scarf is reliable!"
  expect shown(tab, ".example") == "The order is Basil 1–3, Alba 1–2, Basil 4, Alba 3–4."
  expect shown(tab, "[data-standing=reliable]") == "2"

  try_repair(tab, "B3<A1 B4<A3")
  expect shown(tab, ".finding").ends_with("It took you 0 trials, 8 peeks and 0 hints.")
  wait(2s)
  expect shown(tab, ".report") == "This one matches the pattern."

  try_repair(tab, "B4<A1")
  tab.click("Next scarf")
  expect shown(tab, "h2") == "3. On a Roll"
  expect shown(tab, "[data-standing=perfect]") == "2"
}

test "after a perfect repair, the knitters knit the scarf by themselves" {
  tab = open_repair(5)
  add_waits(tab, "B3<A5 B4<A7 A4<B1")
  expect shown(tab, ".tally") == "3 of 495 orders can still happen."
  tab.click("Check every order")
  expect shown(tab, ".verdict h4") == "A perfect repair!"
  wait(2s)
  expect order_in(tab, "#trial") == "Order: Alba 1–4, Basil 1–4, Alba 5–8"
  expect counter_and_scarf(tab) == "14 A12 B13 A14"
  expect tab.count(css("[data-mood=pleased]")) == 2
  expect tab.attribute("Scarf 5", "data-tip") == "The Sandwich: mended perfectly"
}

test "on a phone, the largest scarf fits, and each result is scrolled into view" {
  set_time_limit(120s)
  tab = open_repair(8)
  use_screen(tab, phone)
  tab.click("Check every order")
  expect not tab.overflows_horizontally(css("html"))
  expect_in_view(tab, ".verdict h4", phone)
  tab.click("Watch it")
  expect_in_view(tab, ".parlor", phone)
  try_repair(tab, "A4<B1 B4<A5 A8<B5")
  tab.click("On to the basket")
  expect_in_view(tab, "h2", phone)
  expect not tab.overflows_horizontally(css("html"))
}

test "watching an order stops when the player takes over" {
  (button, left_at) = each(
    ("Undo", "Order: Basil 1"),
    ("Move Alba", "Order: Basil 1–2, Alba 1"),
    ("Finish Alba", "Order: Basil 1–2, Alba 1–4"),
    ("Finish Basil", "Order: Basil 1–4"),
    ("New trial", "Order: nobody has moved"),
    ("Work out the routines", "Order: nobody has moved"),
    ("Scarf 2", "Order: nobody has moved"),
  )
  tab = open_repair(1)
  tab.click("Check every order")
  for _ in 0..2 { tab.click("Watch it") }
  wait(2s)
  expect order_in(tab, "#trial") == "Order: Basil 1–2"
  tab.click(button)
  wait(10s)
  expect order_in(tab, "#trial") == left_at
}

// Basil 1–3, Alba 1 is how the forbidden order starts, and it takes Alba past her waiting point.
fn watch_forbidden_order() -> BrowserTab {
  tab = mend(2, "B4<A1")
  tab.click("Watch it")
  wait(3300ms)
  expect order_in(tab, "#trial") == "Order: Basil 1–3, Alba 1"
  tab
}

test "taking over a forbidden order can't spoil a reliable scarf" {
  tab = watch_forbidden_order()
  for key in "aaab".chars { tab.press("{key}") }
  wait(10s)
  expect shown(tab, ".verdict h4") == "The scarf is reliable!"
  expect shown(tab, ".report") == "This one matches the pattern."
}

test "nobody can be finished from a forbidden order, which plays on" {
  tab = watch_forbidden_order()
  expect tab.is_disabled("Finish Alba") and tab.is_disabled("Finish Basil")
  for key in ["shift+a", "shift+b"] { tab.press(key) }
  expect order_in(tab, "#trial") == "Order: Basil 1–3, Alba 1"
  wait(10s)
  expect order_in(tab, "#trial") == "Order: Basil 1–3, Alba 1–2, Basil 4, Alba 3–4"
}

test "a forbidden order says that it is, and nobody seems to be waiting in it" {
  tab = watch_forbidden_order()
  expect shown(tab, ".report").starts_with("Your waiting points forbid this order.")
  expect shown(tab, ".mover small, .intention") == "next: Add 1 next: Knit 3 steps left 1 step left"
  tab.click("Undo")
  expect shown(tab, ".report") == "Nothing is hidden now. Try an order."
  expect shown(tab, ".mover small") == "waiting for Basil 1 step left"
}

test "a forbidden order can be stepped through with Undo and Redo" {
  tab = watch_forbidden_order()
  for label in ["Undo", "Redo", "Redo"] { tab.click(label) }
  expect order_in(tab, "#trial") == "Order: Basil 1–3, Alba 1–2"
}

table Control  | label: Str     | shortcut: Str {
  move_alba    | "Move Alba"    | "a"
  move_basil   | "Move Basil"   | "b"
  finish_alba  | "Finish Alba"  | "shift+a"
  finish_basil | "Finish Basil" | "shift+b"
  undo         | "Undo"         | "u"
  redo         | "Redo"         | "r"
}

// A none lets the replay go on for a turn.
type Controls = List<Control?> where it.size <= 12
type TurnsWatched = Int where 0 <= it <= 8

test "no way of playing goes wrong after a repair has passed" (
  watched: TurnsWatched,
  controls: Controls,
) {
  set_time_limit(120s)
  tab = mend(2, "B4<A1")
  tab.click("Watch it")
  wait(800ms * watched + 100ms)

  for control in controls {
    if control is some(chosen) { use_control(tab, chosen) } else { wait(800ms) }
    expect shown(tab, ".report .bad") == ""
  }

  // Alba goes as early as she's allowed to, which is how this scarf is spoiled.
  for _ in 0..8 {
    use_control(tab, if tab.is_disabled("Move Alba") { :move_basil } else { :move_alba })
    expect shown(tab, ".report .bad") == ""
  }
}

// Presses a control's key, which has to do something just when its button is enabled.
fn use_control(tab: BrowserTab, control: Control) {
  before = order_in(tab, "#trial")
  is_enabled = not tab.is_disabled(control.label)
  tab.press(control.shortcut)
  expect (order_in(tab, "#trial") != before) == is_enabled
}

test "a verdict isn't carried to another scarf" {
  open_repair(1).close()
  tab = open_repair(3)
  tab.click("Check every order")
  expect tab.count(css(".verdict")) == 1
  tab.click("Scarf 1")
  expect tab.count(css(".verdict")) == 0
}
