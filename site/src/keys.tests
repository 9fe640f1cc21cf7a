import test_tabs { BrowserTab, css, wait }
import ./player {
  blindfold, first_round, point_at_floor, practicing, quiet_tab, review_of, sample_link, saved_list,
  shopper, step, steps, text_of,
}

with test_tabs

test "a round can be played by keys alone" {
  tab = first_round()
  for key in ["1", "2", "3", "1", "9", "enter"] { tab.press(key) }
  wait(5s)
  tab.press("2")
  expect text_of(tab, ".review h3") == "Flawless!"
  expect text_of(tab, ".explanation") == "Bo can see the basilisk directly."
  tab.press("enter")
  expect text_of(tab, ".brief h2") == "The aviators"
}

test "Enter doesn't take back the blindfold that was just clicked on" {
  tab = first_round()
  blindfold(tab, [2])
  tab.press("enter")
  expect text_of(tab, ".shopper[aria-pressed=true]") == "2" and tab.is_visible("Skip ahead")
}

test "Enter still presses the other buttons" {
  tab = review_of(7, 1)
  tab.press_in("Direct", "enter")
  expect tab.count(css(".beam")) == 1
  tab.press_in("Pause and see the rules", "enter")
  expect tab.is_visible("Paused")
  wait(500ms)
  step(tab, "Carry on")
  expect tab.is_focused("Next pair")
}

fn tab_back_to(tab: BrowserTab, target: Str) {
  for _ in 0..20 {
    tab.press("shift+tab")
    if tab.is_focused(target) { break }
  }

  expect tab.is_focused(target)
}

fn press_enter(tab: BrowserTab) {
  tab.press("enter")
  wait(500ms)
}

test "Enter takes the main step after a click on the sound or a wave, but not after a Tab" {
  tab = first_round()
  tab.click("Turn sound off")
  press_enter(tab)
  expect tab.is_visible("Turn sound on") and tab.is_visible("Skip ahead")
  steps(tab, ["Skip ahead", "Direct"])
  press_enter(tab)
  expect text_of(tab, ".brief h2") == "The aviators"
  tab.press("tab")
  if not tab.is_focused("Turn sound on") { tab_back_to(tab, "Turn sound on") }
  press_enter(tab)
  expect tab.is_visible("Turn sound off") and tab.is_visible("Glasses off!")
}

fn click_or_tap(tab: BrowserTab, target: Str) {
  if each(false, true) { tab.tap(target) } else { tab.click(target) }
}

test "whatever was clicked or tapped in a round, Enter takes the glasses off" {
  set_time_limit(120s)
  tab = practicing([(3, 2)])
  tab_back_to(tab, "Turn sound on")
  click_or_tap(tab, each("Turn sound on", "Mirror A", shopper(1), css(".limit")))
  press_enter(tab)
  expect text_of(tab, ".advance") == "Skip ahead"
}

test "whatever was clicked or tapped in a review, Enter moves on" {
  set_time_limit(120s)
  tab = review_of(7, 1)
  tab.focus("Direct")
  click_or_tap(tab, each("Turn sound off", "Direct", shopper(1), css(".stage")))
  press_enter(tab)
  expect text_of(tab, ".brief h2") == "The aviators"
}

test "Enter moves on after a press that was dragged off a button, or a pause that was clicked" {
  tab = first_round()
  tab.hover("Turn sound off")
  tab.pointer_down()
  point_at_floor(tab, 400.0, 220.0)
  tab.pointer_up()
  press_enter(tab)
  expect text_of(tab, ".advance") == "Skip ahead"
  step(tab, "Pause and see the rules")
  tab.press("escape")
  wait(500ms)
  press_enter(tab)
  expect text_of(tab, ".advance") == "Next pair"
}

test "whatever was clicked or tapped on the first screen or a notice, Enter moves on" {
  set_time_limit(120s)
  tab = quiet_tab()
  click_or_tap(tab, each("Against the clock", css(".choices label"), css(".story")))
  press_enter(tab)
  expect tab.is_visible("I’m ready")
  tab.click(css(".reach"))
  press_enter(tab)
  expect tab.count(css("dialog")) == 0 and text_of(tab, ".advance") == "Glasses off!"
}

test "Enter presses any button that's been tabbed to, even one that was clicked before" {
  set_time_limit(120s)
  target = each(css(".tools :first-child:is(button)"), "Mirror B", shopper(1))
  tab = practicing([(3, 2)])
  tab.click(target)
  tab.press("tab")
  tab_back_to(tab, target)
  press_enter(tab)
  expect tab.is_visible("Turn sound on") and tab.count(css("[aria-pressed=true]")) == 0
  expect text_of(tab, ".advance") == "Glasses off!"
}

test "Enter presses a button that's been tabbed to on the first screen or a notice" {
  tab = quiet_tab()
  tab.store(:local, "practice-list", saved_list([(3, 2)]))
  step(tab, "Open the shop")
  tab_back_to(tab, "Leave the shop")
  press_enter(tab)
  tab.click("Against the clock")
  tab_back_to(tab, "Practice (1)")
  press_enter(tab)
  expect text_of(tab, ".practicing") == "Practice"
}

test "a held key counts once" {
  tab = first_round()
  for key in ["2", "enter"] {
    tab.key_down(key)
    wait(600ms)
    tab.key_repeat(key)
    tab.key_up(key)
  }

  expect text_of(tab, ".shopper[aria-pressed=true]") == "2" and tab.is_visible("Skip ahead")
}

test "nobody gets a blindfold during a pause" {
  tab = first_round()
  for key in ["p", "2"] { tab.press(key) }
  wait(500ms)
  for key in ["enter", "3"] { tab.press(key) }
  expect text_of(tab, ".shopper[aria-pressed=true]") == "3"
}

test "it's never too soon to pause, or to carry on by Escape" {
  tab = review_of(7, 1)
  for key in ["enter", "p"] { tab.press(key) }
  expect tab.is_visible("Paused") and tab.count(css(".stage")) == 0
  expect text_of(tab, ".brief h2, .clock") == "The aviators | 16 s"
  tab.press("escape")
  expect tab.count(css(".stage")) == 1 and tab.count(css("dialog")) == 0
  expect text_of(tab, ".advance") == "Glasses off!"
}

fn press_twice(tab: BrowserTab, key: Str) {
  tab.press(key)
  wait(150ms)
  tab.press(key)
  wait(600ms)
}

test "a double press of Enter doesn't skip the warning that the limit has gone up" {
  set_time_limit(120s)
  tab = review_of(7, 3)
  press_twice(tab, "enter")
  expect tab.is_visible("The gaze is getting stronger")
}

// Each of these presses puts another button under the same key.
test "a double press takes one step, from the first screen to the receipt and back" {
  set_time_limit(120s)
  key = each("enter", "space")
  tab = quiet_tab(link: sample_link)
  for pair in 1..=8 {
    if pair is 1 | 4 | 7 {
      press_twice(tab, key)
      expect tab.is_visible("I’m ready")
    }

    for label in ["Glasses off!", "Skip ahead", if pair == 8 { "Close up" } else { "Next pair" }] {
      press_twice(tab, key)
      expect text_of(tab, ".advance") == label and tab.count(css("dialog")) == 0
    }
  }

  press_twice(tab, key)
  for (button, next) in [
    ("Another shift", "I’m ready"),
    ("I’m ready", "Glasses off!"),
    ("Pause and see the rules", "Carry on"),
    ("Leave the shop", "Open the shop"),
  ] {
    tab.focus(button)
    press_twice(tab, key)
    expect tab.is_focused(next)
  }
}

test "a spot on the floor can be tried by keys alone" {
  tab = review_of(7, 1)
  tab.press("up")
  expect text_of(tab, ".explanation").starts_with("Someone standing here")
}

fn explained(tab: BrowserTab) -> (Text?, Text, Text?) {
  cross = if tab.count(css(".stop")) > 0 { tab.attribute(css(".stop"), "transform") } else { none }
  (tab.attribute(css(".probe"), "transform"), text_of(tab, ".explanation"), cross)
}

fn walk(tab: BrowserTab, centimeters: Int, back: Str, forward: Str) {
  key = if centimeters < 0 { back } else { forward }
  for _ in 0..centimeters.abs() / 10 { tab.press(key) }
  for _ in 0..centimeters.abs() % 10 { tab.press("shift+{key}") }
}

// The last two are off the floor, where a drag stops at the walls.
test "the arrows reach any spot that a pointer does, and explain it alike" {
  set_time_limit(120s)
  (x, y) = each((403, 218), (38, 101), (655, 472), (-10, 610), (810, -10))
  tab = review_of(7, 1)
  walk(tab, x - 400, "left", "right")
  walk(tab, y - 300, "up", "down")
  by_keys = explained(tab)

  point_at_floor(tab, 400.0, 220.0)
  tab.pointer_down()
  expect explained(tab) != by_keys
  point_at_floor(tab, F64(x), F64(y))
  expect explained(tab) == by_keys
}

test "an arrow walks on from the shopper who's being explained, for as long as it's held" {
  tab = review_of(7, 1)
  tab.press("2")
  tab.key_down("left")
  tab.key_repeat("left")
  tab.key_up("left")
  expect explained(tab).0 == "translate(276.0,396.0) rotate(0.00)"
}

test "the arrows give nothing away before the reveal has ended" {
  tab = first_round()
  for label in ["Glasses off!", "Skip ahead"] {
    tab.press("up")
    expect tab.count(css(".evidence, .probe")) == 0
    step(tab, label)
  }

  expect tab.count(css(".evidence, .probe")) == 0
}
