import test_tabs { BrowserTab, css, wait }
import ./player {
  answer, blindfold, first_round, mute, next_pair, play_pairs, play_shift, quiet_tab, sample_link,
  step, steps, text_of,
}

with test_tabs

// These answers were counted from pictures of the eight shops.
test "the receipt adds up the shift" {
  set_time_limit(120s)
  tab = first_round()
  play_shift(tab, [1, 2])
  expect text_of(tab, ".receipt h1") == "Curator of Sculpture"
  expect text_of(tab, ".receipt dd") == "8 | 19 | 8 | 0 | 0 | −1,500"
  expect text_of(tab, "figcaption b") == "−50 | −50 | −50 | −500 | −350 | +100 | −100 | −500"
  expect text_of(tab, ".eye-test b") == "3 of 7 | 2 of 11 | 2 of 6 | 1 of 3"
  expect (tab.count(css(".pips .lit")), tab.count(css(".shops .stone"))) == (8, 19)
}

test "a challenge has the score and a link to the same shift" {
  set_time_limit(120s)
  tab = first_round()
  play_shift(tab, [2, 3])
  tab.click("Challenge a friend")
  [score, emblems, link] = (tab.copied() else "").lines() else panic("it isn't three lines")
  expect score == "Who Can See the Basilisk: {text_of(tab, ".total dd")} points"
  expect emblems == "😎🗿🗿🗿🗿🗿🗿🗿" and link.ends_with(sample_link)
}

test "only a better score replaces the best, and another shift starts from nothing" {
  set_time_limit(120s)
  (before, after) = each(("900", "900"), ("-2000", "-1500"), ("junk", "-1500"))
  tab = first_round()
  tab.store(:local, "best-score", before)
  play_shift(tab, [1, 2])
  expect tab.stored(:local, "best-score") == after
  expect text_of(tab, ".best")
    == if after == "900" { "Your best: 900" } else { "Your best: −1,500" }

  tab.click("Another shift")
  expect text_of(tab, ".score b") == "0" and text_of(tab, ".brief h2") == "The little round ones"
}

test "a best score is kept for a player who goes without closing up" {
  set_time_limit(120s)
  tab = first_round()
  mute(tab)
  play_pairs(tab, 7, [1, 2])
  answer(tab, [1, 2])
  expect text_of(tab, ".score b") == "−1,500"
  tab.reload()
  expect tab.stored(:local, "best-score") == "-1500"
}

test "a score counts once the last pair is over, however that ends and whatever comes next" {
  set_time_limit(120s)

  // The last pair has 28 seconds, and its reveal takes 6.
  (is_hurried, idle, is_over) =
    each((false, 20s, false), (false, 29s, true), (true, 0s, true), (true, 10s, true))
  tab = first_round()
  tab.set_frame_rate(4)
  mute(tab)
  play_pairs(tab, 7, [1, 2])
  blindfold(tab, [1, 2])
  if is_hurried { step(tab, "Glasses off!") }
  wait(idle)
  steps(tab, ["Pause and see the rules", "Leave the shop", "Open the shop"])
  expect tab.stored(:local, "best-score") == if is_over { some("-1500") } else { none }
}

// A tab that's frozen, or in the back/forward cache, isn't told what the others save.
test "a better score from another tab is kept, even if this one hasn't heard of it" {
  set_time_limit(120s)
  tab = first_round()
  tab.store(:local, "best-score", "900", is_heard: false)
  play_shift(tab, [1, 2])
  expect tab.stored(:local, "best-score") == "900" and text_of(tab, ".best") == "Your best: 900"
}

test "a shift with no clock sets no record" {
  set_time_limit(120s)
  tab = quiet_tab(link: sample_link)
  steps(tab, ["Against the clock", "Open the shop", "I’m ready"])
  play_shift(tab, [])
  expect tab.is_visible("Shift 7, no clock") and tab.stored(:local, "best-score") is none
}

// Who's exposed in the sample shift's pairs 2 to 8.
const later_answers: List<List<Int>> = [
  [2, 4],
  [1, 6],
  [3, 4, 5, 6],
  [1, 3, 5, 6, 7],
  [1, 2, 4],
  [1, 2, 4, 6, 7],
  [3, 4, 5, 8],
]

test "a receipt with no clock has no step for Enter, and another shift has no clock either" {
  set_time_limit(120s)
  tab = quiet_tab(link: sample_link)
  steps(tab, ["Against the clock", "Open the shop", "I’m ready"])
  answer(tab, [2, 3, 4])
  for numbers in later_answers {
    next_pair(tab)
    answer(tab, numbers)
  }

  step(tab, "Close up")
  expect text_of(tab, ".receipt h1") == "Master Optician"
  expect text_of(tab, ".receipt dd") == "27 | 0 | 1 | 7 | 0 | 3,350"
  tab.press("enter")
  wait(500ms)
  expect tab.is_visible("Shift 7, no clock")
  steps(tab, ["Another shift", "I’m ready"])
  expect text_of(tab, ".eyebrow").lower_ascii() == "pair 1 of 8" and tab.count(css(".clock")) == 0
}
