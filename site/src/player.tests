// Steps that the page tests share.
import test_tabs { BrowserTab, css, open_tab, wait }
import ./rules/fittings { Fitting }

// In this shift's first shop, Bo is in the direct gaze and Cleo is one bounce away. Ada and Dev are
// safe, and there are three blindfolds.
pub const sample_link = "/?shift=7"

// The clock has run for half a second by the time that this returns.
pub fn first_round(link: Str = sample_link) -> BrowserTab {
  tab = open_tab(link)
  tab.set_frame_rate(10)
  step(tab, "Open the shop")
  step(tab, "I’m ready")
  tab
}

// Gets to one of a shift's pairs, with nobody blindfolded on the way.
pub fn round_of(shift: Int, pair: Int) -> BrowserTab {
  tab = first_round("/?shift={shift}")
  for _ in 1..pair {
    for label in ["Glasses off!", "Skip ahead", "Next pair"] { step(tab, label) }
    if tab.is_visible("I’m ready") { step(tab, "I’m ready") }
  }

  tab
}

pub fn review_of(shift: Int, pair: Int) -> BrowserTab {
  tab = round_of(shift, pair)
  for label in ["Glasses off!", "Skip ahead"] { step(tab, label) }
  tab
}

// Sound and frames make a long test slow.
pub fn quiet_tab(link: Str = "/") -> BrowserTab {
  tab = open_tab(link)
  tab.set_frame_rate(4)
  tab.store(:local, "is-muted", "true")
  tab
}

// Each shop is a shift and a pair, and is due for its first try.
pub fn saved_list(shops: [(Int, Int)]) -> Text {
  entries = shops.map(((shift, pair)) => {
    `{"seed":` + "{shift},\"fitting\":\"{Fitting.all[pair - 1].name}\"" + `,"flip":"left_to_right"}`
  })

  `{"shops":[` + entries.join(",") + "]}"
}

pub fn practicing(shops: [(Int, Int)]) -> BrowserTab {
  tab = quiet_tab()
  tab.store(:local, "practice-list", saved_list(shops))
  step(tab, "Practice ({shops.size})")
  tab
}

// Blindfolds these shoppers, and goes on to the review.
pub fn answer(tab: BrowserTab, numbers: [Int]) {
  blindfold(tab, numbers)
  for label in ["Glasses off!", "Skip ahead"] { step(tab, label) }
}

pub fn shopper(number: Int) -> Text { css(".shopper:nth-of-type({number})") }

pub fn blindfold(tab: BrowserTab, numbers: [Int]) {
  for number in numbers { tab.click(shopper(number)) }
}

// Presses a button, and waits until the page listens for the next step.
pub fn step(tab: BrowserTab, label: Str) {
  tab.click(label)
  wait(500ms)
}

pub fn point_at_floor(tab: BrowserTab, x: F64, y: F64) { tab.point_at(css(".stage > svg"), x, y) }

pub fn text_of(tab: BrowserTab, selector: Str) -> Text { tab.texts(css(selector)).join(" | ") }
