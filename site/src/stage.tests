import test_tabs { css, wait }
import ./player { answer, blindfold, first_round, review_of, step, text_of }

with test_tabs

test "the gaze unfolds bounce by bounce, and the waste shows last" {
  tab = first_round()
  blindfold(tab, [1, 2])
  expect tab.count(css(".beam, .leg, .outcome")) == 0
  tab.click("Glasses off!")

  wait(1800ms)
  expect tab.count(css(".beam")) == 1 and tab.count(css(".leg")) == 2
  expect text_of(tab, ".outcome") == "Saved" and tab.count(css(".stone")) == 0

  wait(1300ms)
  expect tab.count(css(".beam.wave-1")) > 0 and tab.count(css(".leg")) == 3
  expect text_of(tab, ".outcome") == "Saved | Statue" and text_of(tab, ".score b") == "0"
  expect text_of(tab, ".shopper:has(.stone) .tag") == "3"

  wait(500ms)
  expect text_of(tab, ".outcome") == "Wasted | Saved | Statue" and text_of(tab, ".score b") == "−50"
}

test "it's too late for a blindfold once the glasses are off" {
  tab = first_round()
  tab.click("Glasses off!")
  blindfold(tab, [3])
  wait(5s)
  expect text_of(tab, ".outcome") == "Statue | Statue"
}

test "the statues are gone by the next pair" {
  tab = review_of(7, 1)
  expect tab.count(css(".stage .stone")) == 2
  step(tab, "Next pair")
  expect tab.count(css(".shopper")) == 5 and tab.count(css(".stone, .beam, .leg, .outcome")) == 0
}

// Bo's line has one leg, and Cleo's has two.
test "the statues' lines are bold and drawn last, and the rest fades only if there are any" {
  set_time_limit(120s)
  (saved, bold_legs, faint_legs) =
    each(([2, 4], 2, 1), ([3, 4], 1, 2), ([1, 4], 3, 0), ([2, 3], 0, 0))
  tab = first_round()
  answer(tab, saved)
  expect tab.count(css(".bold .leg")) == bold_legs and tab.count(css(".leg")) == 3
  expect tab.count(css(".behind-statues .leg")) == faint_legs
  expect (tab.count(css(".behind-statues .beam")) > 0) == (bold_legs > 0)
  expect tab.count(css(".behind-statues .bold, .bold ~ .behind-statues")) == 0
}
