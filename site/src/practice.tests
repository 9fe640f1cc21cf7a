// The practice list and its tries, as the page shows them.
import test_tabs { BrowserTab, css, wait }
import ./picture { drawn_discs, drawn_shop, drawn_shoppers, rounded }
import ./player {
  answer, blindfold, explain, play_shift, point_at_floor, practicing, quiet_tab, round_of,
  saved_list, shopper, step, steps, text_of,
}

with test_tabs

fn open_shift(tab: BrowserTab, shift: Int) {
  tab.visit("/?shift={shift}")
  steps(tab, ["Open the shop", "I’m ready"])
}

fn offer(tab: BrowserTab) -> Text { text_of(tab, "button.practice") }

fn dealt(tab: BrowserTab) -> Text { text_of(tab, ".eyebrow").lower_ascii() }

// This is the answer to the first try at shift 40, pair 1.
fn clear_first_pair(tab: BrowserTab) { answer(tab, [1, 3, 4]) }

test "a missed shop is offered once, and no shift takes it off the list" {
  set_time_limit(120s)
  tab = quiet_tab()
  expect offer(tab) == ""
  open_shift(tab, 40)
  answer(tab, [])
  step(tab, "Next pair")
  answer(tab, [2, 4])
  expect text_of(tab, ".review h3") == "Flawless!"
  tab.reload()
  expect offer(tab) == "Practice (1)"

  replays: List<List<Int>> = [[], [1, 2, 4]]
  for numbers in replays {
    open_shift(tab, 40)
    answer(tab, numbers)
    expect (text_of(tab, ".review h3") == "Flawless!") == (numbers.size == 3)
    tab.reload()
    expect offer(tab) == "Practice (1)"
  }
}

test "a shift with no clock lists its misses too" {
  tab = quiet_tab()
  steps(tab, ["Against the clock", "Open the shop", "I’m ready", "Glasses off!"])

  tab.reload()
  expect offer(tab) == "Practice (1)"
}

test "the list holds 24, and a missed try goes to the back" {
  set_time_limit(300s)
  tab = quiet_tab()
  for shift in 0..=2 {
    open_shift(tab, shift)
    play_shift(tab, [])
    expect offer(tab) == "Practice ({8 * (shift + 1)})"
  }

  open_shift(tab, 3)
  answer(tab, [])
  tab.reload()
  step(tab, "Practice (24)")
  expect dealt(tab) == "shift 0, pair 2"
  answer(tab, [])
  expect text_of(tab, ".standing")
    == "You made a mistake, so this shop goes to the back of your list."
  step(tab, "Next shop")
  expect dealt(tab) == "shift 0, pair 3"
}

test "a flawless try takes the shop off the list, and the last one is all done" {
  tab = practicing([(40, 1)])
  clear_first_pair(tab)
  expect text_of(tab, ".standing") == "No mistakes and no tracing, so this shop is off your list."
  step(tab, "All done")
  expect tab.is_visible("Open the shop") and offer(tab) == ""
}

fn eye(tab: BrowserTab) -> (Int, Int) { rounded(drawn_shop(tab).basilisk.eye) }

test "the first try is flipped left to right, and numbered from the left" {
  tab = practicing([(40, 1)])
  expect eye(tab) == (267, 418) and text_of(tab, ".pile h3") == "3 blindfolds left"
  expect drawn_shoppers(tab).map(rounded) == [(259, 51), (478, 247), (645, 172), (724, 217)]
  expect text_of(tab, ".shopper .tag") == "1 | 2 | 3 | 4"
  answer(tab, [])
  expect [1, 2, 3, 4].map(number => explain(tab, number)) == [
    "Dev can see the basilisk directly.",
    "Cleo is safe. A mirror is in the way.",
    "Bo can see the basilisk after 1 bounce.",
    "Ada can see the basilisk after 1 bounce.",
  ]
}

test "a try counts though the page is reloaded in its reveal, and the flips go round" {
  set_time_limit(120s)
  tab = practicing([(40, 1)])
  for (place_of_eye, safe, place) in [
    ((533, 182), 3, (322, 353)),
    ((267, 182), 2, (478, 353)),
    ((267, 418), 2, (478, 247)),
  ] {
    step(tab, "Glasses off!")
    tab.reload()
    step(tab, "Practice (1)")
    expect eye(tab) == place_of_eye and rounded(drawn_shoppers(tab)[safe - 1]) == place
    expect tab.name_of(shopper(safe)) == "{safe}, Cleo"
  }
}

// This goes by where the browser has put it, and not by its attributes.
fn middle_of(tab: BrowserTab, selector: Str) -> (Int, Int) {
  rounded(drawn_discs(tab, selector)[0].0)
}

test "in a flipped review, the spot follows the pointer and the arrows, and is explained as shown" {
  set_time_limit(120s)
  (misses, x, y, cross) =
    each((0, 600, 280, (337, 247)), (1, 200, 320, (463, 353)), (2, 600, 320, (337, 353)))
  tab = practicing([(40, 1)])
  answer(tab, [])
  for _ in 0..misses {
    step(tab, "Next shop")
    answer(tab, [])
  }

  point_at_floor(tab, F64(x), F64(y))
  tab.pointer_down()
  tab.pointer_up()
  expect text_of(tab, ".explanation") == "Someone standing here is safe. A mirror is in the way."
  expect middle_of(tab, ".probe") == (x, y) and middle_of(tab, ".stop") == cross
  for key in ["right", "shift+down"] { tab.press(key) }

  expect middle_of(tab, ".probe") == (x + 10, y + 1)
}

test "a practice round has its pair's limit and blindfolds, and no clock or points" {
  set_time_limit(120s)
  in_shift = round_of(40, 4)
  pile = text_of(in_shift, ".pile h3")
  in_shift.close()

  tab = practicing([(40, 4)])
  wait(5m)
  expect text_of(tab, ".limit") == "Deadly for up to 2 bounces"
  expect text_of(tab, ".pile h3") == pile and tab.is_visible("Glasses off!")
  answer(tab, [])
  expect text_of(tab, ".ledger") == "Turned to stone × 4"
  expect tab.count(css(".clock, .score, .progress, .ledger dd")) == 0
}

test "practice from the receipt leaves the best score alone, through all eight pairs" {
  set_time_limit(120s)
  tab = quiet_tab()
  open_shift(tab, 40)
  play_shift(tab, [])
  best = tab.stored(:local, "best-score")
  expect best == "-2900"
  step(tab, "Practice (8)")
  clear_first_pair(tab)
  for _ in 2..=8 {
    step(tab, "Next shop")
    answer(tab, [])
  }

  expect dealt(tab) == "shift 40, pair 8" and tab.stored(:local, "best-score") == best
  steps(tab, ["Pause and see the rules", "Leave the shop", "Open the shop"])
  expect text_of(tab, ".score b") == "0"
}

test "leaving before the glasses come off changes nothing" {
  tab = practicing([(40, 1), (40, 2)])
  blindfold(tab, [1])
  steps(tab, ["Pause and see the rules", "Leave the shop", "Practice (2)"])
  expect tab.count(css(".stage .blindfold")) == 0
  tab.reload()
  expect tab.stored(:local, "practice-list") == saved_list([(40, 1), (40, 2)])
}

test "a double press of Next shop doesn't spend a try" {
  tab = practicing([(40, 1), (40, 2)])
  answer(tab, [])
  tab.double_click(css(".advance"))
  expect dealt(tab) == "shift 40, pair 2" and tab.is_visible("Glasses off!")
}

test "a saved list that can't be read counts as empty" {
  set_time_limit(120s)
  good = saved_list([(40, 1)])
  tab = quiet_tab()
  tab.store(
    :local,
    "practice-list",
    each(
      "junk",
      "\{}",
      good.replace("40", "-1"),
      good.replace("rounds", "monocle"),
      good.replace("left_to_right", "unflipped"),
      saved_list([(40, 1), (40, 1)]),
      saved_list(List.filled_by(25, shift => (shift, 1))),
    ),
  )
  tab.reload()
  expect offer(tab) == ""
  open_shift(tab, 40)
  step(tab, "Glasses off!")
  expect tab.stored(:local, "practice-list") == good
}

test "two tabs that try the same shop at once lose none of the others" {
  set_time_limit(120s)
  (first, second) = (practicing([(40, 1), (40, 2)]), quiet_tab())
  step(second, "Practice (2)")
  for tab in [first, second] { clear_first_pair(tab) }

  expect first.stored(:local, "practice-list") == saved_list([(40, 2)])
}

// A tab that's frozen, or in the back/forward cache, isn't told what the others save.
test "what another tab saved is kept and dealt, even if this one hasn't heard of it" {
  tab = practicing([(40, 1)])
  tab.store(:local, "practice-list", saved_list([(7, 2), (40, 1)]), is_heard: false)
  clear_first_pair(tab)
  expect tab.stored(:local, "practice-list") == saved_list([(7, 2)])
  tab.store(:local, "practice-list", saved_list([(7, 3)]), is_heard: false)
  step(tab, "Next shop")
  expect dealt(tab) == "shift 7, pair 3"
}

test "practice goes on in a browser that can't save" {
  tab = quiet_tab()
  tab.set_storage_full(true)
  open_shift(tab, 40)
  answer(tab, [])
  steps(tab, ["Pause and see the rules", "Leave the shop", "Practice (1)"])
  clear_first_pair(tab)
  step(tab, "All done")
  expect offer(tab) == ""
}
