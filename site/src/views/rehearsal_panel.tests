import test_tabs { BrowserTab, css, open_tab, wait }
import ./player {
  counter_and_scarf, hanging_scarf, mark, open_with_both_trials, order_in, play, saved_text,
  scarf_in, shown,
}
import ./screens { expect_in_view, phone, use_screen }

with test_tabs

// Alba really knits before she writes, and trial 3 shows it.
fn open_with_wrong_theory() -> BrowserTab {
  tab = open_with_both_trials(1)
  play(tab, "AAABBBBA")
  tab.click("New trial")
  mark(tab, "RAWK", "RAKW")
  tab
}

fn watch_wrong_theory() -> BrowserTab {
  tab = open_with_wrong_theory()
  tab.click("Watch my theory on trial 3")
  tab
}

fn is_watching(tab: BrowserTab) -> Bool { tab.count(css("#rehearsal")) == 1 }

test "a theory is watched step by step beside the real trial, and nothing is recorded" {
  tab = open_with_wrong_theory()
  saved = saved_text(tab)
  tab.click("Watch my theory on trial 3")
  expect shown(tab, "#rehearsal h3") == "Your theory, playing trial 3"
  expect shown(tab, ".counter text, .thought text") == "3 0 next: Read 0 next: Read"
  expect scarf_in(tab, ".real") == "A4 B4 4"

  wait(2500ms)
  expect shown(tab, ".counter text, .thought text") == "4 4 next: Knit 0 next: Read"
  expect shown(tab, ".narration")
    == "Alba's step 3: Write. Alba has 4 in mind, Basil has 0, and the counter says 4."
  expect hanging_scarf(tab) == "" and shown(tab, ".conclusion b, .ringed") == ""

  wait(2400ms)
  expect hanging_scarf(tab) == "B5"

  wait(10s)
  expect counter_and_scarf(tab) == "5 B5 A4"
  expect scarf_in(tab, ".supposed") == "B5 A4 5"
  expect shown(tab, ".conclusion")
    == "Stripe 1 differs. Your theory gives Basil's row 5, but it was really Alba's row 4."
  expect shown(tab, ".ringed") == "A4 B5"
  expect scarf_in(tab, ".observed") == "A4 B4 4 B4 A5 5 A4 B5 5"
  expect saved_text(tab) == saved
}

test "the end points out the first difference of any kind" {
  (basil, conclusion, ringed) = each(
    ("RAKW", "Your theory and the real trial agree.", ""),
    (
      "RKAA",
      "Stripe 2 differs. Your theory gives Basil's row 4, but it was really Basil's row 5.",
      "B5 B4",
    ),
    ("RAAW", "Stripe 2 is missing. Your theory doesn't give Basil's row 5.", "B5"),
    (
      "RAKK",
      "Stripe 3 is extra. Your theory gives Basil's row 5, but the real scarf has ended.",
      "B5",
    ),
    ("RAKA", "The count differs. Your theory gives 4, but it was really 5.", "count 5 count 4"),
  )
  tab = open_with_both_trials(1)
  mark(tab, "RAKW", basil)
  tab.click("Watch my theory on trial 1")
  wait(10s)
  expect shown(tab, ".conclusion") == conclusion and shown(tab, ".ringed") == ringed
}

test "a theory that knits nothing has an empty scarf, and the knitters don't judge it" {
  tab = open_with_both_trials(3)
  expect shown(tab, ".total b") == "4 pairs"
  mark(tab, "RRRRRR", "RRRR")
  tab.click("Watch my theory on trial 1")
  wait(10s)
  expect scarf_in(tab, ".real") == "A1 A2 B3 3"
  expect tab.attribute(css(".parlor"), "aria-label") == "Your theory so far. No rows. Count 0."
  expect shown(tab, ".conclusion") == "Stripe 1 is missing. Your theory doesn't give Alba's row 1."
  expect tab.count(css("[data-mood=busy]")) == 2 and tab.count(css("[data-mood=dismayed]")) == 0
}

test "it can be paused, stepped either way as far as its ends, and played again" {
  tab = watch_wrong_theory()
  wait(900ms)
  tab.click("Pause")
  wait(10s)
  expect order_in(tab, "#rehearsal") == "Order: Alba 1"
  for label in ["Play", "Step forward", "Step forward", "Step back"] { tab.click(label) }
  wait(10s)
  expect order_in(tab, "#rehearsal") == "Order: Alba 1–2"
  for key in "uuur".chars { tab.press("{key}") }
  expect order_in(tab, "#rehearsal") == "Order: Alba 1"
  for _ in 0..9 { tab.press("r") }
  expect shown(tab, ".conclusion") != ""
  tab.press("u")
  expect order_in(tab, "#rehearsal") == "Order: Alba 1–3, Basil 1–4"
    and shown(tab, ".conclusion") == ""
  tab.press("r")
  tab.click("Play")
  wait(900ms)
  expect order_in(tab, "#rehearsal") == "Order: Alba 1"
}

test "the player can't choose who moves, and finds the trial in progress as it was" {
  tab = open_with_wrong_theory()
  play(tab, "BABABAB")
  tab.press_in("Watch my theory on trial 3", "enter")
  expect tab.is_focused("Pause") and tab.count(css(".mover, .finisher")) == 0
  for key in ["shift+a", "shift+b"] { tab.press(key) }
  for key in "abuu".chars { tab.press("{key}") }
  expect order_in(tab, "#rehearsal") == "Order: nobody has moved"
  each(tab.press("escape"), tab.press_in("Leave", "enter"))
  wait(10s)
  expect tab.is_focused("Watch my theory on trial 3") and tab.count(css(".entry")) == 3
  expect shown(tab, "#trial .bead.taken") == "1 1 2 2 3 3 4"
  expect counter_and_scarf(tab) == "" and shown(tab, ".thought") == "? ?"
}

test "while the help is open the keys don't reach it, and Escape closes the help first" {
  tab = open_with_both_trials(1)
  mark(tab, "RAKW", "RAKW")
  for label in ["Watch my theory on trial 1", "Pause"] { tab.click(label) }
  tab.press("?")
  expect tab.count(css(".help")) == 1
  for key in ["r", "escape"] { tab.press(key) }
  expect tab.count(css(".help")) == 0 and order_in(tab, "#rehearsal") == "Order: nobody has moved"
  tab.press("escape")
  expect not is_watching(tab)
}

test "it ends with a mark, another scarf, a peek, a check or another trial" {
  labels = each(
    "Alba 1: Knit",
    "Scarf 2|Scarf 1",
    "Peek at Basil",
    "Check my theory",
    "Show trial 3",
    "Start over|Unravel it",
  )
  tab = watch_wrong_theory()
  expect is_watching(tab)
  for label in labels.split('|') { tab.click(label) }
  wait(10s)
  expect not is_watching(tab)
}

test "it goes on through a hint, and ends when a trial is started or the routines are found" {
  tab = open_with_both_trials(1)
  mark(tab, "RAKW", "RAKW")
  for label in ["Watch my theory on trial 1", "Hint", "Watch my theory on trial 2"] {
    tab.click(label)
  }

  expect shown(tab, "#rehearsal h3") == "Your theory, playing trial 2"
  expect shown(tab, "[aria-current=true] > .icon") == "2"
  each(tab.click("Run it"), tab.press("n"), tab.click("Check my theory"))
  expect not is_watching(tab)
}

test "it ends when another tab changes a mark" {
  tab = watch_wrong_theory()
  open_tab("/").click("Basil 1: Knit")
  expect not is_watching(tab)
}

test "it's offered only while the theory has no blanks and the routines are secret" {
  tab = open_with_both_trials(1)
  mark(tab, "RAKW", "RAK")
  expect tab.count(css(".watch")) == 0
  tab.click("Basil 4: Write")
  expect tab.count(css(".watch")) == 2
  for label in ["Check my theory", "Work out the routines"] { tab.click(label) }
  expect tab.count(css(".watch")) == 0
}

test "on a phone, a hint and the longest watched scarf fit, and are scrolled into view" {
  set_time_limit(120s)
  tab = open_with_both_trials(8)
  use_screen(tab, phone)
  tab.click("Hint")
  expect_in_view(tab, ".hint p", phone)
  expect not tab.overflows_horizontally(css("html"))
  mark(tab, "KKKKKKKK", "KKKKKKKK")
  for label in ["Hint", "Go to that step"] { tab.click(label) }
  expect_in_view(tab, ".hinted", phone)
  tab.click("Watch my theory on trial 1")
  for _ in 0..16 { tab.press("r") }
  for part in ["#rehearsal h3", ".real", ".supposed", ".conclusion"] {
    expect_in_view(tab, part, phone)
  }

  expect not tab.overflows_horizontally(css("html"))
  (room, scarf) = (tab.bounding_box(css(".parlor")), tab.bounding_box(css(".hanging-scarf")))
  expect scarf.y + scarf.height < room.y + room.height
}
