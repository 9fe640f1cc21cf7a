// Steps that the page tests share.
import test_tabs { BrowserTab, css, open_tab, wait }

// In this shift's first shop, Bo is in the direct gaze and Cleo is one bounce away. Ada and Dev are
// safe, and there are three blindfolds.
pub const sample_link = "/?shift=7"

// The clock has run for half a second by the time that this returns.
pub fn first_round(link: Str = sample_link) -> BrowserTab {
  tab = open_tab(link)
  tab.set_frame_rate(10)
  step(tab, "Open the shop")
  step(tab, "I’m ready")
  tab
}

// Gets to one of a shift's pairs, with nobody blindfolded on the way.
pub fn round_of(shift: Int, pair: Int) -> BrowserTab {
  tab = first_round("/?shift={shift}")
  for _ in 1..pair {
    for label in ["Glasses off!", "Skip ahead", "Next pair"] { step(tab, label) }
    if tab.is_visible("I’m ready") { step(tab, "I’m ready") }
  }

  tab
}

pub fn review_of(shift: Int, pair: Int) -> BrowserTab {
  tab = round_of(shift, pair)
  for label in ["Glasses off!", "Skip ahead"] { step(tab, label) }
  tab
}

pub fn shopper(number: Int) -> Text { css(".shopper:nth-of-type({number})") }

pub fn blindfold(tab: BrowserTab, numbers: [Int]) {
  for number in numbers { tab.click(shopper(number)) }
}

// Presses a button, and waits until the page listens for the next step.
pub fn step(tab: BrowserTab, label: Str) {
  tab.click(label)
  wait(500ms)
}

pub fn point_at_floor(tab: BrowserTab, x: F64, y: F64) { tab.point_at(css(".stage > svg"), x, y) }

pub fn text_of(tab: BrowserTab, selector: Str) -> Text { tab.texts(css(selector)).join(" | ") }
