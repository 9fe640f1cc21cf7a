// "One more bounce": when it's offered, and how its round differs from a try.
import test_tabs { BrowserTab, css, wait }
import ./picture { drawn_shop, drawn_shoppers, rounded }
import ./player {
  answer, blindfold, explain, practicing, round_of, saved_list, shopper, step, text_of,
}

with test_tabs

fn buttons(tab: BrowserTab) -> Text { text_of(tab, ".steps button") }

fn names(tab: BrowserTab) -> List<Text> {
  List.filled_by(tab.count(css(".shopper")), i => tab.name_of(shopper(i + 1)))
}

// This clears shift 3, pair 2, and goes on to its extra round.
fn extra_round() -> BrowserTab {
  tab = practicing([(3, 2)])
  answer(tab, [4, 5])
  step(tab, "One more bounce")
  tab
}

test "a cleared shop is dealt again as it stood, with one more bounce" {
  set_time_limit(120s)
  tab = practicing([(3, 2)])
  before = (drawn_shop(tab), names(tab))
  answer(tab, [4, 5])
  expect buttons(tab) == "All done | One more bounce"
  step(tab, "One more bounce")
  expect text_of(tab, ".eyebrow").lower_ascii() == "shift 3, pair 2, one more bounce"
  expect text_of(tab, ".limit") == "Deadly for up to 2 bounces"
  expect text_of(tab, ".pile h3") == "4 blindfolds left"
  expect (drawn_shop(tab), names(tab)) == before
  expect drawn_shoppers(tab).map(rounded)
    == [(88, 414), (266, 50), (318, 521), (379, 81), (670, 444)]
  expect tab.count(css(".briefing, .clock, .score, .beam, .outcome, .stage .blindfold")) == 0

  answer(tab, [3, 4, 5])
  expect text_of(tab, ".review h3") == "Flawless!" and buttons(tab) == "All done"
  expect tab.count(css(".standing, .ledger dd")) == 0
}

test "a missed extra round is explained by the new limit, and puts nothing on the list" {
  set_time_limit(120s)
  tab = extra_round()
  answer(tab, [4, 5])
  expect tab.count(css(".standing")) == 0
  expect text_of(tab, ".shopper:has(.outcome.statue) .tag") == "3"
  expect explain(tab, 3) == "Hana can see the basilisk after 2 bounces."
  expect text_of(tab, ".waves button") == "Direct | 1 bounce | 2 bounces"
  step(tab, "All done")
  expect tab.is_visible("Open the shop") and text_of(tab, "button.practice") == ""
  tab.reload()
  expect tab.is_visible("Open the shop") and text_of(tab, "button.practice") == ""
}

test "an extra round keeps the flip of the try that cleared the shop" {
  set_time_limit(120s)
  tab = practicing([(3, 2)])
  answer(tab, [])
  expect buttons(tab) == "Next shop"
  step(tab, "Next shop")
  answer(tab, [1, 2])
  step(tab, "One more bounce")
  expect rounded(drawn_shoppers(tab)[2]) == (482, 79)
  answer(tab, [1, 2, 3])
  expect text_of(tab, ".review h3") == "Flawless!"
}

test "after an extra round, the next shop is an ordinary try" {
  set_time_limit(120s)
  tab = practicing([(0, 4), (40, 1)])
  answer(tab, [2, 3, 4])
  step(tab, "One more bounce")
  expect text_of(tab, ".limit b") == "3 bounces" and rounded(drawn_shoppers(tab)[0]) == (182, 238)
  answer(tab, [])
  expect text_of(tab, ".shopper:has(.outcome.statue) .tag") == "1 | 2 | 3 | 4"
  expect explain(tab, 1).ends_with("can see the basilisk after 3 bounces.")
  step(tab, "Next shop")
  expect text_of(tab, ".eyebrow").lower_ascii() == "shift 40, pair 1"
  expect text_of(tab, ".limit b") == "1 bounce"
  expect tab.stored(:local, "practice-list") == saved_list([(40, 1)])
}

test "there's no button where no answer would change, or the limit is three" {
  set_time_limit(120s)
  tab = practicing([(40, 1), (40, 7)])
  answer(tab, [1, 3, 4])
  expect text_of(tab, ".review h3") == "Flawless!" and buttons(tab) == "Next shop"
  step(tab, "Next shop")
  answer(tab, [3, 4, 7, 8])
  expect text_of(tab, ".review h3") == "Flawless!" and buttons(tab) == "All done"
}

test "there's no button after a traced try" {
  tab = practicing([(3, 2)])
  tab.click("Mirror A")
  answer(tab, [4, 5])
  expect text_of(tab, ".review h3") == "Flawless!" and buttons(tab) == "Next shop"
}

test "there's no button in a shift" {
  tab = round_of(3, 2)
  answer(tab, [1, 2])
  expect text_of(tab, ".review h3") == "Flawless!" and buttons(tab) == "Next pair"
}

test "the button waits for the review, and Enter presses it only if it has the focus" {
  set_time_limit(120s)
  tab = practicing([(3, 2), (40, 1)])
  blindfold(tab, [4, 5])
  expect buttons(tab) == "Glasses off!"
  step(tab, "Glasses off!")
  expect buttons(tab) == "Skip ahead"
  step(tab, "Skip ahead")
  has_focus = each(false, true)
  if has_focus { tab.focus("One more bounce") }
  tab.press("enter")
  expect text_of(tab, ".eyebrow").lower_ascii()
    == if has_focus { "shift 3, pair 2, one more bounce" } else { "shift 40, pair 1" }

  wait(500ms)
  for key in ["3", "enter"] { tab.press(key) }

  expect tab.count(css(".stage .blindfold")) == 1 and buttons(tab) == "Skip ahead"
}

test "the pause screen has the new limit, and leaving or reloading forgets the extra round" {
  set_time_limit(120s)
  tab = extra_round()
  step(tab, "Pause and see the rules")
  expect text_of(tab, ".reach b") == "It’s deadly for up to 2 bounces."
  if each(false, true) { tab.reload() } else { step(tab, "Leave the shop") }
  expect tab.is_visible("Open the shop") and text_of(tab, "button.practice") == ""
}

test "the hint on tracing has nothing at stake in an extra round" {
  set_time_limit(120s)
  tab = extra_round()
  var hints = [text_of(tab, ".tracing [role=status]")].list()
  for key in ["b", "a", "a", "b"] {
    tab.press(key)
    hints.push(text_of(tab, ".tracing [role=status]"))
  }

  start = "Stuck? Tap a mirror to trace its light."
  carry_on = "Tap another mirror to carry the trace on, or the last one to take it back."
  at_limit = "That’s the limit. Tap another mirror to start again, or the last one to take it back."
  expect hints == [start, carry_on, at_limit, carry_on, start]
}

test "however an extra round ends, it leaves the best score and another tab's list alone" {
  set_time_limit(120s)
  tab = extra_round()
  tab.store(:local, "best-score", "-5")

  // The other tab misses this very shop, and then another.
  step(round_of(3, 3), "Glasses off!")
  listed = saved_list([(3, 1), (3, 2), (3, 3)])
  expect tab.stored(:local, "practice-list") == listed

  (is_traced, is_right) = each((false, true), (true, true), (false, false))
  if is_traced { tab.press("b") }
  answer(tab, if is_right { [3, 4, 5] } else { [1, 2, 3] })
  expect tab.stored(:local, "practice-list") == listed and tab.stored(:local, "best-score") == "-5"
  expect buttons(tab) == "Next shop"
}

test "a try's message about an unlit mirror doesn't carry over" {
  set_time_limit(120s)
  tab = practicing([(0, 4)])
  tab.press("c")
  expect tab.count(css(".unlit")) == 1
  answer(tab, [2, 3, 4])
  step(tab, "One more bounce")
  expect tab.count(css(".tracing")) == 1 and tab.count(css(".unlit")) == 0
}

test "a double press neither deals an extra round nor spends it" {
  set_time_limit(120s)
  tab = practicing([(3, 2)])
  blindfold(tab, [4, 5])
  step(tab, "Glasses off!")
  for label in ["Skip ahead", "One more bounce"] { tab.click(label) }

  expect buttons(tab) == "All done | One more bounce"
  wait(500ms)
  tab.double_click("One more bounce")
  expect text_of(tab, ".limit b") == "2 bounces" and buttons(tab) == "Glasses off!"
}

test "random clicks and keys break nothing in an extra round" {
  set_time_limit(120s)
  extra_round().run_random_steps(40)
}
