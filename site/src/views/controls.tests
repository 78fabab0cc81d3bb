import random
import test_tabs { BrowserTab, css, open_tab }
import ./player {
  add_waits, counter_and_scarf, open_repair, order_in, play, saved_text, scarf_in, shown,
}

with test_tabs

test "a trial's mistakes are told only once both knitters have finished" {
  tab = open_tab("/")
  expect scarf_in(tab, ".pattern") == "A4 B5 5"
  play(tab, "ABABABA")
  expect shown(tab, ".mover small") == "finished 1 step left"
  expect shown(tab, ".report") == "Choose who moves. You'll see the scarf when both finish."
  play(tab, "B")
  expect shown(tab, ".report") == "Row 4 is repeated. Row 5 is missing. The counter says 4, not 5."
}

test "a new trial starts from the same count" {
  tab = open_tab("/")
  for _ in 0..2 {
    play(tab, "AAAABBBB")
    expect shown(tab, ".report") == "This one matches the pattern."
    tab.click("New trial")
  }
}

test "a knitter who has finished can't move until a step is undone" {
  tab = open_tab("/")
  expect tab.is_disabled("Undo")
  play(tab, "AAAA")
  expect tab.is_disabled("Move Alba")
  tab.click("Undo")
  expect not tab.is_disabled("Move Alba")
}

test "undone turns can be redone, until a different one is taken" {
  tab = open_tab("/")
  play(tab, "AABA")
  for label in ["Undo", "Undo", "Redo"] { tab.click(label) }
  expect order_in(tab, "#trial") == "Order: Alba 1–2, Basil 1"
  expect shown(tab, "#trial .bead") == "1 2 1 3"
  play(tab, "B")
  expect order_in(tab, "#trial") == "Order: Alba 1–2, Basil 1–2"
  expect tab.is_disabled("Redo")
}

test "finishing takes all of one knitter's steps, and the trial ends when both have finished" {
  tab = open_tab("/")
  tab.click("Finish Alba")
  expect order_in(tab, "#trial") == "Order: Alba 1–4"
  expect shown(tab, ".mover small") == "finished 4 steps left"
  expect counter_and_scarf(tab) == "" and tab.count(css(".entry")) == 0
  expect tab.is_disabled("Finish Alba") and not tab.is_disabled("Finish Basil")
  tab.press("shift+a")
  expect order_in(tab, "#trial") == "Order: Alba 1–4"
  tab.click("Finish Basil")
  expect counter_and_scarf(tab) == "5 A4 B5"
  expect scarf_in(tab, ".observed") == "A4 B5 5" and tab.count(css(".entry")) == 1
}

test "a Finish button keeps the focus once it's unavailable, and then does nothing" {
  tab = open_tab("/")
  tab.focus("Finish Basil")
  for _ in 0..2 {
    tab.press("enter")
    expect tab.is_disabled("Finish Basil") and tab.is_focused("Finish Basil")
    expect order_in(tab, "#trial") == "Order: Basil 1–4"
  }
}

test "an order is the same trial whichever buttons played it" {
  tab = open_tab("/")
  play(tab, "AAA")
  for label in ["Finish Basil", "Finish Alba"] { tab.click(label) }
  expect order_in(tab, "#trial") == "Order: Alba 1–3, Basil 1–4, Alba 4"
  expect scarf_in(tab, ".observed") == "A4 B4 4"
  tab.click("New trial")
  play(tab, "AAABBBBA")
  expect counter_and_scarf(tab) == "4 A4 B4"
  expect tab.count(css(".entry")) == 1
}

test "five keys play both of the longest scarf's uninterrupted trials, and they're saved" {
  tab = open_tab("/?scarf=8")
  for key in ["shift+a", "shift+b", "n", "shift+b", "shift+a"] { tab.press(key) }
  for _ in 0..2 {
    expect order_in(tab, ".entry:last-child") == "Order: Alba 1–8, Basil 1–8"
    expect order_in(tab, ".entry:first-child") == "Order: Basil 1–8, Alba 1–8"
    expect tab.count(css(".entry")) == 2 and shown(tab, ".total b") == "11,881 pairs"
    tab.reload()
  }
}

test "a finish is undone and redone one step at a time" {
  tab = open_tab("/")
  for label in ["Move Basil", "Finish Alba", "Undo"] { tab.click(label) }
  expect order_in(tab, "#trial") == "Order: Basil 1, Alba 1–3"
  tab.click("Redo")
  expect order_in(tab, "#trial") == "Order: Basil 1, Alba 1–4"
}

test "finishing keeps the undone turns, unless it takes a different one" {
  tab = open_tab("/")
  play(tab, "AABB")
  for label in ["Undo", "Undo", "Finish Alba"] { tab.click(label) }
  expect order_in(tab, "#trial") == "Order: Alba 1–4" and tab.is_disabled("Redo")

  tab.click("New trial")
  play(tab, "AAAABB")
  for _ in 0..4 { tab.click("Undo") }
  tab.click("Finish Alba")
  expect order_in(tab, "#trial") == "Order: Alba 1–4"
  tab.click("Redo")
  expect order_in(tab, "#trial") == "Order: Alba 1–4, Basil 1"
}

test "a trial from the notebook can be undone partway, and finished as a new one" {
  tab = open_tab("/")
  play(tab, "AAAABBBB")
  tab.click("New trial")
  play(tab, "BBBBAAAA")
  tab.click("Show trial 1")
  for _ in 0..5 { tab.click("Undo") }
  tab.click("Finish Basil")
  expect tab.is_disabled("Redo") and shown(tab, ".thought") == "? ?"
  expect tab.count(css(".entry")) == 2
  tab.click("Finish Alba")
  expect order_in(tab, "#trial") == "Order: Alba 1–3, Basil 1–4, Alba 4"
  expect counter_and_scarf(tab) == "4 A4 B4"
  expect shown(tab, "[aria-current=true] > .icon") == "3" and shown(tab, ".total b") == "2 pairs"
}

test "a knitter can be finished during the repair, in full view, and nothing is recorded" {
  tab = open_repair(2)
  saved = saved_text(tab)
  tab.click("Finish Basil")
  expect counter_and_scarf(tab) == "6 B6"
  tab.click("Finish Alba")
  expect counter_and_scarf(tab) == "7 B6 A7"
  expect shown(tab, ".report") == "This one matches the pattern."
  expect saved_text(tab) == saved
}

// In the repair, Alba can be held at two of her steps, and Basil at one.
fn open_scarf_2(is_repair: Bool, browser: Str) -> BrowserTab {
  if not is_repair { return open_tab("/?scarf=2", browser: browser) }
  tab = open_repair(2, browser: browser)
  add_waits(tab, "B1<A2 B4<A4 A2<B3")
  tab
}

test "in random play, a finish comes to the same as moving that knitter for as long as they can" {
  set_time_limit(120s)
  is_repair = each(false, true)
  (quick, slow) = (open_scarf_2(is_repair, "quick"), open_scarf_2(is_repair, "slow"))

  // Single moves and Undo come up often, so that orders vary and there are turns to keep or drop.
  choices = ["a", "a", "b", "b", "shift+a", "shift+b", "u", "u", "u", "r"]
  var dice = random.new(1), keys = List<Str>()
  for _ in 0..16 {
    for _ in 0..10 { keys.push(choices[dice.below(choices.size)]) }
    keys.extend(["shift+b", "shift+a", "n"])
  }

  for key in keys {
    quick.press(key)
    match key {
      "shift+a" => while not slow.is_disabled("Move Alba") { play(slow, "A") }
      "shift+b" => while not slow.is_disabled("Move Basil") { play(slow, "B") }
      else => slow.press(key)
    }

    expect quick.screen() == slow.screen()
    expect shown(quick, "#trial .bead") == shown(slow, "#trial .bead")
  }

  expect saved_text(quick) == saved_text(slow)
  expect is_repair or quick.count(css(".entry")) > 5
}

test "the Finish buttons fit any width, and are smaller than the Move buttons" {
  set_time_limit(120s)
  tab = open_tab("/?scarf=8")
  for width in [320, 360, 992, 1280] {
    tab.resize(width, 700)
    expect not tab.overflows_horizontally(css("html"))
    for name in ["Alba", "Basil"] {
      (mover, finisher) = (tab.bounding_box("Move {name}"), tab.bounding_box("Finish {name}"))
      expect finisher.width * finisher.height < mover.width * mover.height
    }
  }
}
