import test_tabs { BrowserTab, css, wait }
import ./player { blindfold, first_round, mute, practicing, review_of, step, steps, text_of }

with test_tabs

test "a blindfold comes off the pile, and can be taken back" {
  tab = first_round()
  expect text_of(tab, ".pile h3") == "3 blindfolds left"
  blindfold(tab, [2, 4])
  expect text_of(tab, ".pile h3") == "1 blindfold left" and tab.count(css(".folds .given")) == 2
  expect text_of(tab, ".shopper[aria-pressed=true]") == "2 | 4"
  blindfold(tab, [2])
  expect text_of(tab, ".pile h3") == "2 blindfolds left"
    and tab.count(css(".stage .blindfold")) == 1
}

test "an empty pile says so, until a blindfold is taken back" {
  tab = first_round()
  blindfold(tab, [1, 2, 3, 4])
  expect text_of(tab, ".shopper[aria-pressed=true]") == "1 | 2 | 3"
  expect tab.has_text(css(".pile"), "The pile is empty.")
  blindfold(tab, [1])
  expect not tab.has_text(css(".pile"), "The pile is empty.")
}

fn empty_the_pile(tab: BrowserTab) {
  for key in ["1", "2", "3", "4"] { tab.press(key) }
  expect text_of(tab, ".pile p").starts_with("The pile is empty.")
}

const usual_words = "Tap everyone who could meet its gaze."

test "the clock is urgent from 5 seconds, and an empty pile's message goes with its pair" {
  set_time_limit(120s)
  tab = first_round()
  mute(tab)
  empty_the_pile(tab)
  wait(14s)
  expect text_of(tab, ".clock") == "6 s" and tab.count(css(".urgent")) == 0
  wait(1s)
  expect text_of(tab, ".clock.urgent") == "5 s"
  wait(10s)
  step(tab, "Next pair")
  expect text_of(tab, ".pile h3") == "4 blindfolds left"
  expect text_of(tab, ".pile p").starts_with(usual_words)
}

test "an empty pile's message goes with a try that's left" {
  tab = practicing([(7, 1)])
  empty_the_pile(tab)
  steps(tab, ["Pause and see the rules", "Leave the shop", "Practice (1)"])
  expect text_of(tab, ".pile h3") == "3 blindfolds left"
  expect text_of(tab, ".pile p").starts_with(usual_words)
}

test "the glasses come off by themselves when the clock runs out" {
  tab = first_round()
  blindfold(tab, [2, 3])
  expect text_of(tab, ".clock") == "20 s"
  wait(18_900ms)
  expect text_of(tab, ".clock") == "1 s" and tab.count(css(".staring")) == 0
  wait(800ms)
  expect text_of(tab, ".clock") == "0 s" and tab.count(css(".staring")) == 1

  // This click was meant for "Glasses off!".
  tab.click(css(".advance"))
  expect text_of(tab, ".advance") == "Skip ahead"
  wait(5s)
  expect text_of(tab, ".advance") == "Next pair" and text_of(tab, ".score b") == "300"
}

test "the clock doesn't run while the tab is hidden" {
  tab = first_round()
  tab.hide()
  wait(1m)
  tab.show()
  wait(100ms)
  expect text_of(tab, ".clock") == "20 s"
}

test "a double click on Next pair doesn't throw that pair away" {
  tab = review_of(7, 1)
  tab.double_click(css(".advance"))
  expect text_of(tab, ".brief h2") == "The aviators" and text_of(tab, ".advance") == "Glasses off!"
  expect text_of(tab, ".clock") == "16 s" and text_of(tab, ".score b") == "−200"
}
