// No claim says what a view draws, so these read back the two rules that session.stet proves.
import test_tabs { BrowserTab, css, wait }
import ./picture { markup }
import ./player {
  answer, blindfold, first_round, mute, point_at_floor, review_of, shopper, step, steps, text_of,
}

with test_tabs

const answers = ".beam, .sight-line, .evidence, .probe, .outcome, .stone, .review, .waves, .staring"

// This leaves out a figure's skin and haircut.
const marks: List<Text> = ["class", "title", "aria-pressed", "disabled", "tabindex"]

fn shopper_marks(tab: BrowserTab, number: Int) -> Text {
  markup(tab, ".shopper:nth-of-type({number})", marks)
}

// Ada and Dev are safe, Bo is in the direct gaze, and Cleo is one bounce away.
test "exposed and safe shoppers look alike until the reveal, with a blindfold or without" {
  set_time_limit(120s)
  tab = first_round()
  expect Set.of([1, 2, 3, 4].map(number => shopper_marks(tab, number))).size == 1
  blindfold(tab, [1, 2, 3])
  expect Set.of([1, 2, 3].map(number => shopper_marks(tab, number))).size == 1

  answer(tab, [])
  expect shopper_marks(tab, 1) != shopper_marks(tab, 2)
}

// Everything but the shoppers themselves, a little after these have been blindfolded.
fn surroundings(numbers: [Int], is_revealed: Bool) -> List<Text> {
  tab = first_round()
  blindfold(tab, numbers)
  if is_revealed { tab.click("Glasses off!") }
  wait(4s)
  parts = ["header", ".brief", ".stage > svg", ".details", ".advance"]
  seen = parts.map(part => text_of(tab, part) + markup(tab, part, marks))
  tab.close()
  seen
}

test "the rest of the page tells right blindfolds from wrong ones only after the reveal" {
  set_time_limit(120s)
  is_revealed = each(false, true)
  expect (surroundings([2, 3], is_revealed) != surroundings([1, 4], is_revealed)) == is_revealed
}

test "nothing of one pair's review is left to give the next pair away" {
  set_time_limit(120s)
  last_press = each("3, Cleo", "Direct")
  tab = review_of(7, 1)
  step(tab, last_press)
  expect tab.count(css(answers)) > 0

  step(tab, "Next pair")
  for number in 1..=5 {
    tab.hover(shopper(number))
    tab.press("{number}")
    expect tab.count(css(answers)) == 0 and text_of(tab, ".score b") == "−200"
  }

  expect tab.count(css(".pair-flawless, .pair-flawed")) == 1
}

fn outcome(tab: BrowserTab) -> List<Text> {
  [".shopper[aria-pressed=true] .tag", ".clock", ".score b", ".ledger dd"].map(
    it => text_of(tab, it)
  )
}

test "a finished round stays as it is, whatever is pressed and however long it's left" {
  set_time_limit(120s)
  tab = first_round()
  blindfold(tab, [2, 3])
  step(tab, "Glasses off!")
  blindfold(tab, [1, 2])
  tab.press("3")
  step(tab, "Skip ahead")
  expected: List<Text> = ["2 | 3", "20 s", "500", "+200 | +100 | +200 | +500"]
  expect outcome(tab) == expected

  blindfold(tab, [1, 2])
  tab.press("3")
  point_at_floor(tab, 400.0, 220.0)
  tab.pointer_down()
  tab.pointer_up()
  steps(tab, ["Direct", "Pause and see the rules", "Carry on"])
  wait(1m)
  expect outcome(tab) == expected
}

const listed = `{"shops":[{"seed":7,"fitting":"rounds","flip":"left_to_right"}]}`

test "a statue or a wasted blindfold lists the shop as the glasses come off, or the time runs out" {
  set_time_limit(120s)
  (numbers, is_missed) = each(([2, 3][..], false), ([2][..], true), ([2, 3, 4][..], true))
  tab = first_round()
  mute(tab)
  blindfold(tab, numbers)
  wait(19s)
  expect tab.stored(:local, "practice-list") is none
  if each(true, false) { tab.click("Glasses off!") } else { wait(700ms) }
  expect tab.is_visible("Skip ahead")
  expect tab.stored(:local, "practice-list") == if is_missed { some(listed) } else { none }
}
