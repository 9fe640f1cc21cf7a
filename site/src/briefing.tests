import test_tabs { css, open_tab, wait }
import ./player { blindfold, first_round, review_of, step, steps, text_of }

with test_tabs

test "the clock waits for the rules to be read, and each picture has one statue" {
  tab = open_tab("/")
  tab.click("Open the shop")
  wait(1m)
  expect tab.is_visible("It’s deadly for up to 1 bounce.") and tab.count(css(".stage")) == 0
  expect tab.count(css("figure:has(.stone):has(.browsing)")) == 3
  tab.click("I’m ready")
  expect text_of(tab, ".clock") == "20 s" and tab.count(css(".stage")) == 1
}

test "a pause stops the clock and hides the shop, and keeps the blindfolds" {
  tab = first_round()
  blindfold(tab, [3])
  wait(3s)
  tab.click("Pause and see the rules")
  wait(1m)
  expect tab.count(css(".stage")) == 0
  tab.press("escape")
  expect text_of(tab, ".clock") == "17 s" and text_of(tab, ".shopper[aria-pressed=true]") == "3"
  wait(2s)
  expect text_of(tab, ".clock") == "15 s"
}

test "a pause holds the reveal too" {
  tab = first_round()
  step(tab, "Glasses off!")
  tab.click("Pause and see the rules")
  wait(1m)
  step(tab, "Carry on")
  expect text_of(tab, ".advance") == "Skip ahead"
  wait(4s)
  expect text_of(tab, ".advance") == "Next pair"
}

test "the player is warned when the limit goes up" {
  tab = review_of(7, 3)
  step(tab, "Next pair")
  expect tab.is_visible("The gaze is getting stronger")
  expect tab.is_visible("It’s deadly for up to 2 bounces.")
    and tab.count(css(".reach .bounce")) == 2
  tab.click("I’m ready")
  expect text_of(tab, ".limit") == "Deadly for up to 2 bounces" and text_of(tab, ".clock") == "22 s"
}

test "leaving in the middle of a reveal leaves nothing behind" {
  tab = first_round()
  blindfold(tab, [2, 3])
  steps(tab, ["Glasses off!", "Pause and see the rules", "Leave the shop"])
  steps(tab, ["Open the shop", "I’m ready"])
  expect text_of(tab, ".score b") == "0" and tab.count(css(".blindfold, .beam")) == 0
}
