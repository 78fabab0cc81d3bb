// What a player does and reads, for the page tests to share.
import test_tabs { BrowserTab, css }
import ../rules/knitters { routine }

// Moves the knitters in an order such as "ABBA".
pub fn play(tab: BrowserTab, order: Str) {
  for initial in order.bytes {
    tab.click(if initial == 'A' { "Move Alba" } else { "Move Basil" })
  }
}

// Marks a theory, given each routine's initials.
pub fn mark(tab: BrowserTab, alba: Str, basil: Str) {
  for i, step in routine(alba) { tab.click("Alba {i + 1}: {step.title}") }
  for i, step in routine(basil) { tab.click("Basil {i + 1}: {step.title}") }
}

// The order that a timeline inside an element shows, in words.
pub fn order_in(tab: BrowserTab, selector: Str) -> Text? {
  tab.attribute(css("{selector} .timeline"), "aria-label")
}

// The texts of all that a selector matches, joined by spaces.
pub fn shown(tab: BrowserTab, selector: Str) -> Text { tab.texts(css(selector)).join(" ") }

// The scarf inside an element, as its stripes and then its count, as in "A4 B5 5".
pub fn scarf_in(tab: BrowserTab, selector: Str) -> Text {
  shown(tab, "{selector} .patch, {selector} .final-count b")
}
