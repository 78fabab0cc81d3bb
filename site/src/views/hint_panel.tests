import test_tabs { BrowserTab, css, open_tab }
import ./player {
  hanging_scarf, mark, open_repair, open_with_both_trials, order_in, play, save_text, saved_text,
  scarf_in, shown, try_repair,
}

with test_tabs

fn total(tab: BrowserTab) -> Text { shown(tab, ".total b") }

fn taken(tab: BrowserTab) -> Text { shown(tab, ".hints-taken") }

fn ask_for_hint(tab: BrowserTab) -> Text {
  tab.click("Hint")
  shown(tab, ".hint p")
}

fn highlighted(tab: BrowserTab) -> Text? { tab.attribute(css(".hinted"), "aria-label") }

test "the total needs both uninterrupted trials, and then follows the notebook and the peeks" {
  tab = open_tab("/")
  for order in ["BBBBAAAA", "AAAABBBB"] {
    expect shown(tab, ".total").contains("needs both uninterrupted trials") and total(tab) == ""
    play(tab, order)
    tab.click("New trial")
  }

  expect shown(tab, ".total") == "4 pairs of routines fit what you've seen."
  mark(tab, "KKKK", "WWWW")
  expect total(tab) == "4 pairs"
  play(tab, "AAABBBBA")
  expect total(tab) == "2 pairs"
  for _ in 0..3 { tab.click("Peek at Basil") }
  expect shown(tab, ".total") == "1 pair of routines fits what you've seen."
  tab.click("Scarf 2")
  expect total(tab) == ""
}

test "the total on the longest scarf" {
  tab = open_with_both_trials(8)
  expect total(tab) == "11,881 pairs"
  tab.click("Alba 1: Read")
  expect total(tab) == "11,881 pairs"
  play(tab, "AAAAAAABBBBBBBB")
  expect total(tab) == "11,881 pairs"
  play(tab, "A")
  expect total(tab) == "1,308 pairs"
}

test "nothing is offered once the routines are found" {
  tab = open_repair(1)
  tab.click("Work out the routines")
  expect tab.count(css(".total, #ask")) == 0
}

test "a fresh scarf's hints lead through both trials to a step, and are counted once each" {
  tab = open_tab("/")
  expect ask_for_hint(tab) == "Try a trial in which nobody interrupts: Alba 1–4, Basil 1–4."
  expect order_in(tab, ".hint") == "Order: Alba 1–4, Basil 1–4"
  tab.press_in("Hint", "enter")
  expect taken(tab) == "1 hint taken" and tab.count(css(".entry")) == 0
  tab.click("Run it")
  expect ask_for_hint(tab) == "Try a trial in which nobody interrupts: Basil 1–4, Alba 1–4."
  tab.click("Run it")
  expect total(tab) == "4 pairs"
  expect ask_for_hint(tab) == "Alba's step 1 can be worked out now."
  expect highlighted(tab) == "Alba's step 1" and shown(tab, ".chosen") == ""
  tab.reload()
  expect taken(tab) == "3 hints taken"
}

test "on a basket scarf, the first step that can be worked out may be Basil's" {
  tab = open_tab("/?scarf=9")
  for label in ["Hint", "Run it", "Hint", "Run it"] { tab.click(label) }
  expect scarf_in(tab, ".entry:last-child .observed") == "A30 B31 31"
  expect scarf_in(tab, ".entry:first-child .observed") == "B30 A31 31"
  expect total(tab) == "28 pairs"
  expect ask_for_hint(tab) == "Basil's step 1 can be worked out now."
  expect taken(tab) == "3 hints taken"
}

test "a mark that's ruled out comes before a blank that's settled" {
  tab = open_with_both_trials(1)
  tab.click("Basil 2: Knit")
  expect total(tab) == "4 pairs"
  expect ask_for_hint(tab) == "Your mark for Basil's step 2 is ruled out."
  expect highlighted(tab) == "Basil's step 2" and shown(tab, ".chosen") == "Knit"
}

test "a wrong mark is ruled out only once a trial shows it, and a right theory still needs a check" {
  tab = open_with_both_trials(1)
  mark(tab, "RAWK", "RA")
  expect ask_for_hint(tab) == "This trial will narrow things down: Alba 1–3, Basil 1–4, Alba 4."
  expect tab.count(css(".hinted")) == 0
  tab.click("Run it")
  expect scarf_in(tab, ".entry:first-child .observed") == "A4 B4 4" and total(tab) == "2 pairs"
  expect ask_for_hint(tab) == "Your mark for Alba's step 3 is ruled out."

  mark(tab, "RAKW", "RAKW")
  expect ask_for_hint(tab) == "This trial will narrow things down: Basil 1–3, Alba 1–4, Basil 4."
  tab.click("Run it")
  expect total(tab) == "1 pair"
  expect ask_for_hint(tab) == "No trial can tell you any more."
  expect tab.is_disabled("Mend the scarf")
  tab.click("Check my theory")
  try_repair(tab, "A4<B1")
  expect shown(tab, ".finding").ends_with("It took you 4 trials, 0 peeks and 4 hints.")
}

test "a hint goes by the steps that peeks have revealed" {
  tab = open_with_both_trials(1)
  for _ in 0..3 { tab.click("Peek at Alba") }
  expect total(tab) == "2 pairs"
  expect ask_for_hint(tab) == "Alba's step 4 can be worked out now."
}

test "on a longer scarf, a suggested trial lowers the total" {
  (scarf, before, order, after) = each(
    (4, "196 pairs", "Order: Alba 1–4, Basil 1–5, Alba 5", "28 pairs"),
    (8, "11,881 pairs", "Order: Alba 1–7, Basil 1–8, Alba 8", "1,308 pairs"),
  )
  tab = open_with_both_trials(scarf)
  tab.click("Hint")
  expect total(tab) == before and order_in(tab, ".hint") == order
  tab.click("Run it")
  expect total(tab) == after
}

test "a hint outlasts a trial in progress, which running it replaces" {
  tab = open_tab("/")
  tab.click("Hint")
  play(tab, "BAB")
  tab.click("Run it")
  expect order_in(tab, "#trial") == "Order: Alba 1–4, Basil 1–4"
  expect hanging_scarf(tab) == "A4 B5" and tab.count(css(".entry")) == 1
}

test "a hint outlasts one knitter's finish, and goes with the other's" {
  tab = open_tab("/")
  for label in ["Hint", "Finish Alba"] { tab.click(label) }
  expect order_in(tab, ".hint") == "Order: Alba 1–4, Basil 1–4"
  tab.click("Finish Basil")
  expect tab.count(css(".hint")) == 0 and taken(tab) == "1 hint taken"
}

test "a hint stays through whatever leaves the notebook, marks and peeks as they are" {
  tab = open_with_both_trials(1)
  mark(tab, "KAKW", "RAKW")
  hint = ask_for_hint(tab)
  play(tab, "AAAABBBB")
  for label in ["Show trial 2", "Undo", "Check my theory", "Start over", "Cancel"] {
    tab.click(label)
  }

  expect shown(tab, ".hint p") == hint and taken(tab) == "1 hint taken"
}

test "a hint goes with any change, and doesn't come back when that's undone" {
  tab = open_with_both_trials(1)
  mark(tab, "RAKW", "RAKW")
  tab.click("Hint")
  expect tab.count(css(".hint")) == 1
  match each("trial", "mark", "peek", "scarf", "found") {
    "trial" => play(tab, "ABABABAB")
    "mark" => for label in ["Alba 1: Knit", "Alba 1: Read"] { tab.click(label) }
    "peek" => tab.click("Peek at Basil")
    "scarf" => for label in ["Scarf 2", "Scarf 1"] { tab.click(label) }
    else => for label in ["Check my theory", "Work out the routines"] { tab.click(label) }
  }

  expect tab.count(css(".hint")) == 0
}

test "each scarf has its own count, which starting over clears along with the hint" {
  tab = open_tab("/?scarf=2")
  for label in ["Hint", "Scarf 1", "Hint", "Start over", "Unravel it"] { tab.click(label) }
  expect taken(tab) == "0 hints taken" and tab.count(css(".hint")) == 0
  tab.click("Scarf 2")
  expect taken(tab) == "1 hint taken"
}

test "two tabs add up their hints, and one's trial ends the other's hint" {
  (tab, other) = (open_tab("/"), open_tab("/"))
  tab.click("Hint")
  other.click("Hint")
  expect taken(tab) == "2 hints taken" and tab.count(css(".hint")) == 1
  other.click("Run it")
  expect tab.count(css(".hint")) == 0
}

test "a tab that hasn't heard of another's trial doesn't suggest it again" {
  (tab, other) = (open_tab("/"), open_tab("/", browser: "other"))
  for label in ["Hint", "Run it"] { other.click(label) }
  save_text(tab, saved_text(other), is_heard: false)
  expect ask_for_hint(tab) == "Try a trial in which nobody interrupts: Basil 1–4, Alba 1–4."
  expect taken(tab) == "2 hints taken"
}

test "the focus follows a hint" {
  tab = open_tab("/")
  for _ in 0..2 {
    tab.press_in("Hint", "enter")
    tab.press_in("Run it", "enter")
    expect tab.is_focused("Hint")
  }

  tab.press("enter")
  tab.press_in("Go to that step", "enter")
  expect tab.is_focused(css(".hinted"))
}
