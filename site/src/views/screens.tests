// What it means to be in view, for the tests that give the page a screen of some size.
import test_tabs { BrowserTab, css, wait }

pub data Screen { width: Int, height: Int }

pub const phone = Screen { width: 360, height: 700 }

// Something that begins closer than this to the screen's bottom edge is easily missed.
const bottom_margin = 50.0

pub fn use_screen(tab: BrowserTab, screen: Screen) { tab.resize(screen.width, screen.height) }

// Expects all that a selector matches to be wholly on the screen, once any scrolling is over.
pub fn expect_in_view(tab: BrowserTab, selector: Str, screen: Screen, after: Duration = 1s) {
  wait(after)
  (width, height) = (F64(screen.width), F64(screen.height))
  for part in tab.bounding_boxes(css(selector)) {
    expect 0.0 <= part.x and part.x + part.width <= width
    expect 0.0 <= part.y < height - bottom_margin and part.y + part.height <= height
  }
}
