// What a player does, for all of the page tests to share. It has no tests of its own.
import test_tabs { BrowserTab, css, open_tab, wait }
import ./rules/fittings { Fitting }

// In this shift's first shop, Bo is in the direct gaze and Cleo is one bounce away. Ada and Dev are
// safe, and there are three blindfolds.
pub const sample_link = "/?shift=7"

// The clock has run for half a second by the time that this returns.
pub fn first_round(link: Str = sample_link) -> BrowserTab {
  tab = open_tab(link)
  tab.set_frame_rate(10)
  steps(tab, ["Open the shop", "I’m ready"])
  tab
}

// Gets to one of a shift's pairs, with nobody blindfolded on the way.
pub fn round_of(shift: Int, pair: Int) -> BrowserTab {
  tab = first_round("/?shift={shift}")
  play_pairs(tab, pair - 1, [])
  tab
}

// Nobody has been blindfolded in this pair either.
pub fn review_of(shift: Int, pair: Int) -> BrowserTab {
  tab = round_of(shift, pair)
  answer(tab, [])
  tab
}

// Opens the first screen. Sound and frames make a long test slow.
pub fn quiet_tab(link: Str = "/") -> BrowserTab {
  tab = open_tab(link)
  tab.set_frame_rate(4)
  mute(tab)
  tab
}

pub fn mute(tab: BrowserTab) { tab.store(:local, "is-muted", "true") }

// Each shop is a shift and a pair, and is due for its first try.
pub fn saved_list(shops: [(Int, Int)]) -> Text {
  entries = shops.map(((shift, pair)) => {
    `{"seed":` + "{shift},\"fitting\":\"{Fitting.all[pair - 1].name}\"" + `,"flip":"left_to_right"}`
  })

  `{"shops":[` + entries.join(",") + "]}"
}

// Starts a try at the first of these shops.
pub fn practicing(shops: [(Int, Int)]) -> BrowserTab {
  tab = quiet_tab()
  tab.store(:local, "practice-list", saved_list(shops))
  step(tab, "Practice ({shops.size})")
  tab
}

// Presses a button, and waits until the page listens for the next step.
pub fn step(tab: BrowserTab, label: Str) {
  tab.click(label)
  wait(500ms)
}

pub fn steps(tab: BrowserTab, labels: [Text]) {
  for label in labels { step(tab, label) }
}

pub fn shopper(number: Int) -> Text { css(".shopper:nth-of-type({number})") }

pub fn blindfold(tab: BrowserTab, numbers: [Int]) {
  for number in numbers { tab.click(shopper(number)) }
}

// Blindfolds these shoppers, and goes on to the review.
pub fn answer(tab: BrowserTab, numbers: [Int]) {
  blindfold(tab, numbers)
  steps(tab, ["Glasses off!", "Skip ahead"])
}

// Goes from a shift's review to its next round, past any notice.
pub fn next_pair(tab: BrowserTab) {
  step(tab, "Next pair")
  if tab.is_visible("I’m ready") { step(tab, "I’m ready") }
}

// Blindfolds the same shoppers in this many pairs, and stops at the start of the next.
pub fn play_pairs(tab: BrowserTab, count: Int, numbers: [Int]) {
  for _ in 0..count {
    answer(tab, numbers)
    next_pair(tab)
  }
}

// Goes from the first round to the receipt, and blindfolds the same shoppers in every shop.
pub fn play_shift(tab: BrowserTab, numbers: [Int]) {
  mute(tab)
  play_pairs(tab, 7, numbers)
  answer(tab, numbers)
  step(tab, "Close up")
}

// Taps a shopper in a review, and returns what the page says of them.
pub fn explain(tab: BrowserTab, number: Int) -> Text {
  tab.click(shopper(number))
  text_of(tab, ".explanation")
}

pub fn point_at_floor(tab: BrowserTab, x: F64, y: F64) { tab.point_at(css(".stage > svg"), x, y) }

pub fn text_of(tab: BrowserTab, selector: Str) -> Text { tab.texts(css(selector)).join(" | ") }
