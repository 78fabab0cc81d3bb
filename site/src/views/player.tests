// What a player does and reads, for the page tests to share.
import test_tabs { BrowserTab, css, open_tab }
import ../rules/knitters { routine }
import ../rules/shorthand { waits_of }
import ../rules/waits { Wait }

// Players have progress under this key, so the tests don't take it from the page's own code.
pub const storage_key = "two-knitters"

// Moves the knitters in an order such as "ABBA".
pub fn play(tab: BrowserTab, order: Str) {
  for initial in order.bytes {
    tab.click(if initial == 'A' { "Move Alba" } else { "Move Basil" })
  }
}

// Marks a theory, given each routine's initials.
pub fn mark(tab: BrowserTab, alba: Str, basil: Str) {
  for i, step in routine(alba) { tab.click("Alba {i + 1}: {step.title}") }
  for i, step in routine(basil) { tab.click("Basil {i + 1}: {step.title}") }
}

// Opens a scarf, and gets past the deduction by peeking at every step.
pub fn open_repair(number: Int, browser: Str = "tab") -> BrowserTab {
  tab = open_tab("/?scarf={number}", browser: browser)
  for button in ["Peek at Alba", "Peek at Basil"] {
    while not tab.is_disabled(button) { tab.click(button) }
  }

  tab.click("Check my theory")
  tab
}

// Opens a scarf, and plays all Alba and then all Basil, and the reverse.
pub fn open_with_both_trials(number: Int) -> BrowserTab {
  tab = open_tab("/?scarf={number}")
  for buttons in [["Move Alba", "Move Basil"], ["Move Basil", "Move Alba"]] {
    for button in buttons {
      while not tab.is_disabled(button) { tab.click(button) }
    }

    tab.click("New trial")
  }

  tab
}

// Adds waiting points such as "A3<B1 A4<B3", where Alba's third step comes before Basil's first.
pub fn add_waits(tab: BrowserTab, waits: Str) {
  for wait in waits_of(waits) { add_wait(tab, wait) }
}

pub fn add_wait(tab: BrowserTab, wait: Wait) {
  tab.click(css(".steps.by-{wait.waiter.name} button:nth-of-type({wait.step + 1})"))
  tab.click(css(".steps.invited button:nth-of-type({wait.until + 1})"))
}

// Adds waiting points to those that are there, and checks them.
pub fn try_repair(tab: BrowserTab, waits: Str) {
  add_waits(tab, waits)
  tab.click("Check every order")
}

// Opens a scarf's repair and tries these waiting points, so that their verdict is showing.
pub fn mend(number: Int, waits: Str, browser: Str = "tab") -> BrowserTab {
  tab = open_repair(number, browser: browser)
  try_repair(tab, waits)
  tab
}

pub fn saved_text(tab: BrowserTab) -> Text? { tab.stored(:local, storage_key) }

// Replaces all the saved progress, as another tab would.
pub fn save_text(tab: BrowserTab, text: Str?, is_heard: Bool = true) {
  tab.store(:local, storage_key, text, is_heard: is_heard)
}

// The order that a timeline inside an element shows, in words.
pub fn order_in(tab: BrowserTab, selector: Str) -> Text? {
  tab.attribute(css("{selector} .timeline"), "aria-label")
}

// The texts of all that a selector matches, joined by spaces.
pub fn shown(tab: BrowserTab, selector: Str) -> Text { tab.texts(css(selector)).join(" ") }

// The scarf inside an element, as its stripes and then its count, as in "A4 B5 5".
pub fn scarf_in(tab: BrowserTab, selector: Str) -> Text {
  shown(tab, "{selector} .patch, {selector} .final-count b")
}

// The stripes that hang in the room, as in "A4 B5".
pub fn hanging_scarf(tab: BrowserTab) -> Text { shown(tab, ".hanging-scarf .patch") }

// The room's counter and then its stripes, as in "5 A4 B5". It's empty while they're covered.
pub fn counter_and_scarf(tab: BrowserTab) -> Text {
  shown(tab, ".counter text, .hanging-scarf .patch")
}
