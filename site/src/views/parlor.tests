import test_tabs { BrowserTab, css, open_tab, wait }
import ../rules/knitters { Step, routine }
import ./player { counter_and_scarf, mark, mend, open_repair, open_with_both_trials, play, shown }
import ./screens { Screen, expect_in_view, use_screen }

with test_tabs

test "the stripes and the counter stay hidden until the last step" {
  tab = open_tab("/")
  for turn in "BABABBAA".chars {
    expect counter_and_scarf(tab) == ""
    play(tab, "{turn}")
    expect shown(tab, ".thought") == "? ?"
  }

  expect counter_and_scarf(tab) == "4 B4 A4"
  expect tab.attribute(css(".parlor"), "aria-label") == "Rows 4 by Basil, 4 by Alba. Count 4."
  tab.click("Undo")
  expect counter_and_scarf(tab) == ""
}

test "the knitters' faces give nothing away before the end" {
  (order, mood) = each(("AAAABBB", "pleased"), ("BAAAABB", "dismayed"))
  tab = open_tab("/")
  play(tab, order)
  expect tab.count(css("[data-mood=busy]")) == 2
  play(tab, "B")
  expect tab.count(css("[data-mood={mood}]")) == 2
}

// These two scarves differ only in their routines, which are RAWK and RAWKW, and RAKW and RWAKW.
fn open_twins() -> List<BrowserTab> { [open_tab("/?scarf=30"), open_tab("/?scarf=8955")] }

// All the page's words and labels, apart from the scarf's number, and a count of what it draws.
fn looks(tab: BrowserTab) -> Text {
  var looks = tab.screen().replace("8955", "30")
  for selector in ["*", "path", "circle", "[data-mood=busy]", ".unveiled", ":disabled"] {
    looks.add(" {tab.count(css(selector))}")
  }

  // Every icon is one path, so a step's icons are told by the shape that the theory form gives it.
  for step in Step.all {
    sample = css("[aria-label='Alba 1: {step.title}'] + svg path")
    shape = tab.attribute(sample, "d") else panic("the step has no icon")
    looks.add(" {tab.count(css("[d='{shape}']"))}")
  }

  looks
}

test "two pairs of routines look the same, unless a finished trial's stripes or count differ" {
  set_time_limit(120s)

  // Between them, these orders pass through every pair of steps that the knitters can be at.
  (order, ends_the_same) = each(
    ("AAAABBBBB", true),
    ("BAAAABBBB", true),
    ("BBAAAABBB", true),
    ("BBBAAAABB", false),
    ("BBBBAAAAB", false),
    ("BBBBBAAAA", true),
  )
  twins = open_twins()
  for tab in twins { mark(tab, "RAKW", "RAKWR") }
  for turn in order.chars {
    expect looks(twins[0]) == looks(twins[1])
    for tab in twins { play(tab, "{turn}") }
  }

  expect (looks(twins[0]) == looks(twins[1])) == ends_the_same
}

test "two pairs of routines get the same total, hints and watched theory from the same results" {
  set_time_limit(120s)
  twins = open_twins()
  for label in ["Hint", "Run it", "Hint", "Run it", "Hint", "Peek at Alba", "Hint"] {
    for tab in twins { tab.click(label) }
    expect looks(twins[0]) == looks(twins[1])
  }

  // This theory is right for the first twin, and wrong for the second.
  for tab in twins {
    for i, step in routine("AWK") { tab.click("Alba {i + 2}: {step.title}") }
    mark(tab, "", "RAWKW")
    for label in ["Hint", "Watch my theory on trial 2", "Pause"] { tab.click(label) }
  }

  for _ in 0..9 {
    for tab in twins { tab.click("Step forward") }
    expect looks(twins[0]) == looks(twins[1])
  }

  expect shown(twins[1], ".conclusion") == "Your theory and the real trial agree."
}

// Lets an order play, and expects the room to be in view with no toast over it at every step.
fn watch_to_the_end(tab: BrowserTab, screen: Screen) {
  room = ".counter, .thought, .hanging-scarf"
  wait(400ms)
  loop {
    expect_in_view(tab, room, screen, after: 0s)
    if tab.count(css(".toast")) > 0 {
      for part in tab.bounding_boxes(css(room)) {
        expect not tab.bounding_boxes(css(".toast")).any(toast => toast.overlaps(part))
      }
    }

    if tab.count(css(".play .bead:not(.taken)")) == 0 { return }
    wait(800ms)
  }
}

test "on a phone, upright or sideways, Watch it plays in view" {
  set_time_limit(120s)
  (scarf, width, height) =
    each((1, 844, 390), (1, 667, 375), (8, 844, 390), (8, 667, 375), (1, 390, 844))
  tab = open_repair(scarf)
  screen = Screen { width, height }
  use_screen(tab, screen)
  for label in ["Check every order", "Watch it"] { tab.click(label) }
  watch_to_the_end(tab, screen)
}

table Offer | waits: Str          | words: Str                        | button: Str {
  theory    | ""                  | "This theory gets trial 2 wrong." | "Watch my theory on trial 1"
  spoiled   | ""                  | "This order spoils the scarf"     | "Watch it"
  stuck     | "A8<B5 B5<A6"       | "They both end up waiting"        | "Watch it"
  reliable  | "A4<B1 B4<A5 A8<B5" | "The scarf is reliable!"          | "Watch it"
}

// Plays the longest scarf until there's something to watch, and a theory's toast is still up.
fn open_at(offer: Offer) -> BrowserTab {
  if offer == :theory {
    tab = open_with_both_trials(8)
    mark(tab, "KKKKKKKK", "KKKKKKKK")
    tab.click("Check my theory")
    return tab
  }

  mend(8, offer.waits)
}

test "whatever is watched, on any shape of screen, plays in view with nothing over it" {
  set_time_limit(120s)
  offer = Offer.all[each(0..Offer.all.size)]

  // The room is at its largest just under 992, where the page goes into two columns.
  (width, height) = each((320, 568), (667, 375), (991, 375), (992, 375), (1920, 375), (1280, 660))
  tab = open_at(offer)
  screen = Screen { width, height }
  use_screen(tab, screen)
  expect tab.is_visible(offer.words) and tab.count(css(".toast")) == 1
  tab.click(offer.button)
  watch_to_the_end(tab, screen)
}
