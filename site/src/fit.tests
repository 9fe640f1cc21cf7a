// What's in view in each size of window. play.css has the layouts.
import test_tabs { css, wait }
import ./device { Device, phone_of, resized }
import ./player { answer, first_round, practicing, shopper, step, text_of }

with test_tabs

const of_a_try: List<Text> = [".stage", ".limit", ".advance", ".tools"]
const of_its_details: List<Text> = [".tracing", ".pile h3"]
const of_a_pair = of_a_try + [".clock"]

const of_a_review: List<Text> = [
  ".stage", ".review h3", ".explanation", ".waves", ".steps", ".tools",
]

fn short_screen() -> (Int, Int) {
  each((568, 270), (640, 280), (640, 360), (640, 600), (667, 331), (320, 454), (375, 553))
}

test "a pair can be played on a short screen with no scrolling, even after a pause" {
  set_time_limit(120s)
  phone = phone_of(short_screen())
  phone.tap(["Open the shop", "I’m ready"])
  expect phone.faults(of_a_pair) == []
  phone.tap(["Pause and see the rules", "Carry on"])
  for target in [shopper(2), shopper(3), "Glasses off!", "Skip ahead"] {
    expect phone.faults(of_a_pair) == []
    phone.tap([target])
  }

  expect text_of(phone.tab, ".review h3") == "Flawless!"
}

test "the shop, the clock and the main button fit on the screen together" {
  size = each((360, 640), (844, 390), (820, 1180), (1280, 640))
  expect resized(first_round(), size).faults(of_a_pair) == []
}

test "a try fits a short screen" {
  set_time_limit(120s)
  phone = phone_of(short_screen(), to_practice: [(7, 1)])
  phone.tap(["Practice (1)"])
  expect phone.faults(of_a_try) == []
}

test "on a phone, the shop, the main button, the pile and the words on tracing show together" {
  phone = phone_of((360, 640), to_practice: [(40, 8)])
  phone.tap(["Practice (1)"])
  expect resized(phone.tab, each((360, 640), (844, 390))).faults(of_a_try + of_its_details) == []
}

test "on a phone, both buttons fit, and so does an extra round that has a long name" {
  set_time_limit(120s)
  window = resized(practicing([(20270108, 5)]), each((360, 640), (844, 390)))
  answer(window.tab, [2, 3, 4, 6])
  expect window.tab.count(css(".steps button")) == 2
  expect window.faults([".advance", ".advance + button"]) == []
  step(window.tab, "One more bounce")
  expect window.faults(of_a_try + of_its_details) == []
}

test "on a phone that's on its side, a review is all in view when the time runs out" {
  set_time_limit(120s)
  phone = phone_of(each((640, 360), (667, 375), (844, 390)))
  phone.tap(["Open the shop", "I’m ready"])
  phone.swipe(".stage", 245.0)
  wait(25s)
  expect text_of(phone.tab, ".score b, .advance") == "−200 | Next pair"
  expect phone.faults([".advance"]) == []
  phone.tap([shopper(1)])
  expect text_of(phone.tab, ".review h3") == "2 statues. It wears off."
  expect text_of(phone.tab, ".explanation").ends_with("A mirror is in the way.")
  expect phone.faults(of_a_review) == []

  phone.swipe(".stage", 200.0)
  expect text_of(phone.tab, ".explanation").starts_with("Someone standing here")
  expect phone.faults(of_a_review) == []
}

// These are the smallest sizes, some common ones, and those on each side of a change of layout.
fn windows() -> List<(Int, Int)> {
  heights = [270, 360, 454, 481, 567, 576, 577, 624, 625, 768, 960, 961]
  [320, 375, 416, 454, 567, 568, 640, 768, 769, 960, 961, 1280]
    .flat_map(width => heights.map(height => (width, height)))
    .filter(((width, height)) => width >= 568 or height >= 454)
}

// This shop has a long name, two bounces and an extra round.
fn cleared_try(size: (Int, Int)) -> Device {
  phone = phone_of(size, to_practice: [(20270108, 5)])
  step(phone.tab, "Practice (1)")
  answer(phone.tab, [2, 3, 4, 6])
  phone
}

test "a pair and an extra round fit each window that they're turned to, and leave nothing to scroll" {
  set_time_limit(300s)
  is_extra = each(false, true)
  phone = if is_extra { cleared_try((320, 454)) } else { phone_of((320, 454)) }
  phone.tap(if is_extra { ["One more bounce"] } else { ["Open the shop", "I’m ready"] })
  for size in windows() {
    expect resized(phone.tab, size)
        .faults((if is_extra { of_a_try } else { of_a_pair }) + [".details"])
      == []
    expect (size, phone.tab.bounding_box(css("main")).height) == (size, F64(size.1))
  }
}

test "the longest review fits each window that's on its side, from 640 × 360 up" {
  set_time_limit(300s)
  phone = cleared_try((640, 360))
  for _ in 0..40 {
    if not phone.tab.has_text(css(".explanation"), "falls off") { phone.tab.press("left") }
  }

  expect phone.tab.has_text(css(".explanation"), "here is safe. From this angle, the reflection")
  for size in windows().filter(((width, height)) => width >= 640 and 360 <= height < width) {
    expect resized(phone.tab, size).faults(of_a_review) == []
  }
}

test "no swipe hides the shop while the clock runs, nor does one in the review before" {
  set_time_limit(120s)
  phone = phone_of(each((568, 270), (320, 454), (360, 640)))
  phone.tap(["Open the shop", "I’m ready", "Glasses off!", "Skip ahead"])
  phone.swipe(".details", -200.0)
  phone.tap(["Next pair"])
  expect phone.faults(of_a_pair + [".pile h3"]) == []
  for part in [".stage", ".details", ".details"] {
    phone.swipe(part, -200.0)
    expect phone.faults(of_a_pair) == []
  }
}

test "one finger can reach whatever doesn't fit, even in a window that's too small" {
  set_time_limit(300s)
  phone = phone_of(each((568, 270), (320, 454), (480, 270), (640, 200), (320, 240)))
  phone.tap(["Open the shop", "I’m ready"])
  expect phone.can_reach(".folds")
  phone.tap(["Glasses off!", "Skip ahead"])
  phone.tab.focus("Turn sound on")
  for part in [".review h3", ".ledger > :last-child"] { expect phone.can_reach(part) }
}

test "the shop is no smaller than this, where there's room for it" {
  phone = phone_of((360, 640))
  phone.tap(["Open the shop", "I’m ready"])
  for (size, least) in [
    ((320, 490), 304.0), ((375, 553), 359.0), ((390, 800), 374.0), ((700, 780), 684.0),
    ((820, 1180), 800.0), ((667, 331), 243.0), ((844, 390), 387.0), ((932, 340), 352.0),
    ((1280, 570), 624.0), ((1280, 760), 856.0),
  ] {
    expect resized(phone.tab, size).tab.bounding_box(css(".stage")).width >= least
  }
}

test "the portrait is left out only on a narrow phone that's on its side" {
  tab = first_round()
  for (size, is_shown) in [((703, 360), false), ((704, 360), true), ((320, 454), true)] {
    expect (size, resized(tab, size).tab.is_visible(css(".face svg"))) == (size, is_shown)
  }
}
