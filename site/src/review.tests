import test_tabs { BrowserTab, css, wait }
import ./player { blindfold, first_round, step, text_of }

with test_tabs

fn after_blindfolding(numbers: [Int]) -> BrowserTab {
  tab = first_round()
  blindfold(tab, numbers)
  wait(4500ms)
  step(tab, "Glasses off!")
  step(tab, "Skip ahead")
  tab
}

test "a flawless round lists its bonuses" {
  tab = after_blindfolding([2, 3])
  expect text_of(tab, ".review h3") == "Flawless!"
  expect text_of(tab, ".ledger dt") == "Saved × 2 | No mistakes | Seconds to spare × 16 | This pair"
  expect text_of(tab, ".ledger dd") == "+200 | +100 | +160 | +460"
  expect text_of(tab, ".score b") == "460" and tab.count(css(".pair-flawless")) == 1
}

test "a round with mistakes lists what they cost" {
  tab = after_blindfolding([1, 3, 4])
  expect text_of(tab, ".review h3") == "One statue. It wears off."
  expect text_of(tab, ".ledger dt")
    == "Saved × 1 | Turned to stone × 1 | Wasted blindfolds × 2 | This pair"
  expect text_of(tab, ".ledger dd") == "+100 | −100 | −100 | −100"
}

test "one wasted blindfold loses the bonuses" {
  tab = after_blindfolding([2, 3, 4])
  expect text_of(tab, ".review h3") == "All safe, but you overdid it."
  expect text_of(tab, ".ledger dd") == "+200 | −50 | +150" and tab.count(css(".pair-flawed")) == 1
}

test "the gaze can be wound back, which changes neither the score nor the next reveal" {
  tab = after_blindfolding([])
  tab.click("Direct")
  expect tab.count(css(".beam")) == 1 and text_of(tab, ".shopper:has(.stone) .tag") == "2"
  expect text_of(tab, ".waves [aria-pressed=true]") == "Direct"
    and text_of(tab, ".score b") == "−200"

  for label in ["Next pair", "Glasses off!", "Skip ahead"] { step(tab, label) }
  expect text_of(tab, ".waves [aria-pressed=true]") == "Direct | 1 bounce"
}
