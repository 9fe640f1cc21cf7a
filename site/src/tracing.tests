// Tracing the light in a try or an extra round, by mouse, finger and key.
import test_tabs { BrowserTab, css, wait }
import ./device { phone_of }
import ./picture {
  as_shown, drawn_discs, drawn_shop, drawn_shoppers, markup, numbers_in, points_in, rounded,
}
import ./player { answer, blindfold, practicing, step, steps, text_of }
import ./rules/fan { covers }
import ./rules/fittings { Fitting }
import ./rules/geometry { Point, direction, point }
import ./rules/layout

with test_tabs

const no_light = "No light from there reaches this glass."

// A place's pixels from the stage's corner, which reach whatever lies over the floor there.
fn on_stage(tab: BrowserTab, place: Point) -> Point {
  (place + point(14.0, 14.0)) * (tab.bounding_box(css(".stage")).width / 828.0)
}

fn tap_at(tab: BrowserTab, x: F64, y: F64) {
  pixel = on_stage(tab, point(x, y))
  tab.point_at(css(".stage"), pixel.x, pixel.y)
  tab.pointer_down()
  tab.pointer_up()
}

fn covered(tab: BrowserTab, bounce: Int) -> List<Int> {
  corners = points_in(tab, css(".wave-{bounce} .fan"))
  places = drawn_shoppers(tab)
  List.filled_by(places.size, i => i + 1).filter(number => covers(corners, places[number - 1]))
}

// Where each dashed line leaves the glass, and where it's headed.
fn back_lines(tab: BrowserTab, bounce: Int) -> List<List<(Int, Int)>> {
  [1, 2]
    .map(i => points_in(tab, css(".wave-{bounce} > :nth-child({i} of .back-line)")).map(rounded))
    .sorted()
}

fn ghost(tab: BrowserTab) -> Point {
  [x, y, _] = numbers_in(tab, css(".phantom"), "transform") else panic("it isn't placed")
  as_shown(tab, point(x, y))
}

const shapes: List<Text> = ["class", "points", "transform"]

fn traced(tab: BrowserTab) -> Text { text_of(tab, ".letter[aria-pressed=true]") }

test "a fan leaves the lit part of the glass, ignores what's in the way, and counts as tracing" {
  set_time_limit(120s)
  tab = practicing([(40, 1)])
  tap_at(tab, 344.0, 291.0)
  expect rounded(ghost(tab)) == (454, 391)
  expect back_lines(tab, 1) == [[(333, 216), (454, 391)], [(349, 328), (454, 391)]]
  corners = points_in(tab, css(".fan")).map(rounded)
  expect corners.has((333, 216)) and corners.has((349, 328))

  tap_at(tab, 85.0, 236.0)
  expect tab.count(css(".fan")) == 1 and tab.count(css(".phantom")) == 0
  expect back_lines(tab, 1).all(line => line[1] == (-167, 183)) and covered(tab, 1) == [2, 3, 4]
  expect tab.has_text(css(".tracing"), "A fan ignores shelves and other mirrors.")

  tap_at(tab, 85.0, 236.0)
  expect tab.count(css(".fan, .back-line")) == 0
  answer(tab, [1, 3, 4])
  expect text_of(tab, ".review h3") == "Flawless!"
  expect text_of(tab, ".standing").starts_with("You traced, so this shop goes to the back")

  // The next try starts afresh.
  step(tab, "Next shop")
  answer(tab, [1, 2, 4])
  expect tab.is_visible("All done")
}

test "a second mirror carries the trace on, and another tap takes that back" {
  set_time_limit(120s)
  tab = practicing([(40, 4)])
  expect drawn_shoppers(tab)[1..3].map(rounded) == [(321, 62), (334, 417)]
  tap_at(tab, 445.0, 336.0)

  // The image is at x = 570.49, and is drawn to the nearest millimeter.
  expect ghost(tab).x == 570.5 and rounded(ghost(tab)).1 == 468 and covered(tab, 1) == [2]
  after_first = markup(tab, ".trace", shapes)

  tap_at(tab, 271.0, 151.0)
  expect covered(tab, 2) == [3] and back_lines(tab, 2).all(line => line[1] == (288, -285))
  expect tab.count(css(".earlier.wave-1")) == 1 and tab.count(css(".earlier")) == 1

  tap_at(tab, 271.0, 151.0)
  expect markup(tab, ".trace", shapes) == after_first
}

test "in an extra round, a trace goes one bounce further" {
  set_time_limit(120s)
  tab = practicing([(3, 2)])
  for letter in ["B", "A"] { tab.click("Mirror {letter}") }

  expect tab.count(css(".fan")) == 1 and covered(tab, 1) == [5]
  tab.reload()
  step(tab, "Practice (1)")
  answer(tab, [4, 5])
  step(tab, "One more bounce")
  for letter in ["B", "A"] { tab.click("Mirror {letter}") }

  expect tab.count(css(".fan")) == 2 and covered(tab, 2) == [3]
}

test "a mirror that no light reaches says so, and isn't tracing" {
  tab = practicing([(40, 2)])
  tap_at(tab, 60.0, 430.0)
  expect tab.is_visible(no_light) and tab.count(css(".fan")) == 0
  places = drawn_shoppers(tab).map(rounded)
  expect (places[1], places[3]) == ((81, 531), (123, 426))
  for (x, y) in [(81.0, 531.0), (123.0, 426.0)] { tap_at(tab, x, y) }

  answer(tab, [])
  expect tab.is_visible("All done")
}

test "a refused tap keeps the trace, and its message goes with the next tap or shop" {
  tab = practicing([(40, 8)])
  for key in ["e", "d"] { tab.press(key) }

  expect tab.is_visible(no_light) and traced(tab) == "E"
  tab.press("e")
  expect not tab.is_visible(no_light)
  tab.press("d")
  answer(tab, [])
  step(tab, "Next shop")
  expect not tab.is_visible(no_light)
}

fn hint(tab: BrowserTab) -> Text { text_of(tab, ".tracing [role=status]") }

test "the hint says what tracing costs, and then that the try counts as traced" {
  tab = practicing([(40, 1)])
  expect hint(tab)
    == "Stuck? Tap a mirror to trace its light. The shop will then stay on your list."
  tab.press("a")
  expect hint(tab).starts_with("That’s the limit.")
  tab.press("a")
  expect hint(tab) == "Tap a mirror to trace its light. This try already counts as traced."
}

test "an unlit mirror and an empty pile each keep their own message" {
  tab = practicing([(40, 2)])
  tap_at(tab, 60.0, 430.0)
  for key in ["1", "2", "3", "4", "5"] { tab.press(key) }
  expect hint(tab) == no_light and tab.has_text(css(".pile"), "The pile is empty.")
  tap_at(tab, 60.0, 430.0)
  expect hint(tab) == no_light and tab.has_text(css(".pile"), "The pile is empty.")
}

test "the letters run from the left in each flip, and are the mirrors' keys" {
  set_time_limit(120s)
  tab = practicing([(40, 1)])
  for (left_image, right_image) in [((-167, 183), (454, 391)), ((346, 209), (967, 418))] {
    expect text_of(tab, ".letter") == "A | B"
    tab.press("a")
    expect traced(tab) == "A" and back_lines(tab, 1)[0][1] == left_image
    tab.click("Mirror B")
    expect traced(tab) == "B" and back_lines(tab, 1)[0][1] == right_image
    answer(tab, [])
    step(tab, "Next shop")
  }
}

test "a trace is the same whoever is blindfolded, outlasts a pause, and goes with the glasses" {
  set_time_limit(120s)
  tab = practicing([(40, 1)])
  tab.press("a")
  before = markup(tab, ".trace", shapes)
  expect tab.count(css(".beam, .sight-line, .outcome, .ring, .stone, .faded")) == 0
  blindfold(tab, [2, 3])
  for key in ["p", "b"] { tab.press(key) }

  wait(500ms)
  step(tab, "Carry on")
  expect markup(tab, ".trace", shapes) == before

  for label in ["Glasses off!", "Skip ahead"] {
    step(tab, label)
    tab.press("b")
    expect tab.count(css(".trace, .letter, .band, .tracing")) == 0
  }
}

test "a mirror can't spoil a try once the glasses are off" {
  tab = practicing([(40, 1)])
  answer(tab, [1, 3, 4])
  tab.press("a")
  tap_at(tab, 344.0, 291.0)
  expect text_of(tab, ".standing") == "No mistakes and no tracing, so this shop is off your list."
}

test "a shift has no tracing, even just after a traced practice round" {
  set_time_limit(120s)
  tab = practicing([(40, 1)])
  tab.press("a")
  if each(false, true) { answer(tab, []) }
  steps(tab, ["Pause and see the rules", "Leave the shop", "Against the clock", "Open the shop"])

  step(tab, "I’m ready")
  before = (tab.screen(), markup(tab, ".room", shapes))
  for mirror in drawn_shop(tab).mirrors {
    tap_at(tab, mirror.glass.middle().x, mirror.glass.middle().y)
  }

  for letter in "abcdefghijklmnoqrstuvwxyz".chars { tab.press("{letter}") }

  expect (tab.screen(), markup(tab, ".room", shapes)) == before
  expect tab.count(css(".trace, .letter, .band, .tracing")) == 0
}

test "the second half of a double press doesn't trace a mirror that appears under it" {
  tab = practicing([(40, 1)])
  answer(tab, [])
  tab.click("Next shop")
  tab.click("Mirror A")
  expect traced(tab) == ""
  wait(500ms)
  tab.click("Mirror A")
  expect traced(tab) == "A"
}

test "a mirror's key traces it as soon as the shop appears" {
  tab = practicing([(40, 1)])
  answer(tab, [])
  tab.click("Next shop")
  tab.press("a")
  expect traced(tab) == "A"
}

fn touch(tab: BrowserTab, place: Point) {
  pixel = on_stage(tab, place)
  tab.finger_down(css(".stage"), pixel.x, pixel.y)
  tab.finger_up()
  wait(400ms)
}

// On this phone, 48 cm is 20 pixels.
test "a finger that's 20 pixels off the glass still traces it" {
  set_time_limit(120s)
  tab = phone_of((360, 640), to_practice: [(40, 1)]).tab
  step(tab, "Practice (1)")
  glass = drawn_shop(tab).mirrors.map(it => it.glass).min_by(it => it.middle().x) else panic("none")
  aside = glass.step().quarter_turn() * (48.0 / glass.length())
  for place in [glass.from + aside, glass.middle() - aside, glass.to + aside] {
    touch(tab, place)
    expect traced(tab) == "A"
    touch(tab, place)
    expect traced(tab) == ""
  }
}

test "where two mirrors are close, a finger gets the nearer one" {
  // Both places are in both mirrors' bands.
  (place, letter) = each((point(280.0, 336.0), "C"), (point(260.0, 326.0), "D"))
  tab = phone_of((360, 640), to_practice: [(40, 6)]).tab
  step(tab, "Practice (1)")
  touch(tab, place)
  expect traced(tab) == letter
}

test "a finger anywhere on a shopper gives them a blindfold, however near a mirror is" {
  set_time_limit(300s)
  tab = phone_of((360, 640), to_practice: [(40, 8)]).tab
  step(tab, "Practice (1)")
  for i, place in drawn_shoppers(tab) {
    for turn in 0..8 {
      touch(tab, place + direction(45.0 * F64(turn)) * 40.0)
      expect text_of(tab, ".shopper[aria-pressed=true]")
        == if turn % 2 == 0 { "{i + 1}" } else { "" }
    }
  }

  expect tab.has_text(css(".tracing"), "Stuck?")
}

test "a letter that's beside a shopper goes to its mirror, and their face goes to them" {
  set_time_limit(120s)
  (width, height, is_touch) = each((1280, 760, false), (390, 800, true))
  tab = practicing([(6, 3)])
  tab.resize(width, height)
  for (part, left) in [(".letter:nth-of-type(3)", 5), (".shopper:nth-of-type(3) .head", 4)] {
    (middle, _) = drawn_discs(tab, part)[0]
    if is_touch { touch(tab, middle) } else { tap_at(tab, middle.x, middle.y) }
    expect text_of(tab, ".pile h3") == "{left} blindfolds left" and tab.is_visible(no_light)
  }

  expect text_of(tab, ".shopper[aria-pressed=true]") == "3"
}

// How near a shopper stands to a mirror's letter, at the closest.
fn least_gap(shift: Int, pair: Int) -> Int {
  puzzle = layout.design(Fitting.all[pair - 1], u32(shift))
  gaps = puzzle.sight.shop.mirrors.flat_map(
    mirror => puzzle.shoppers.map(
      shopper => shopper.spot.point().distance_to(mirror.glass.middle()).to_int_clamped()
    )
  )

  gaps.min() else panic("the shop is empty")
}

test "in the most crowded shops, all of a letter does what its key does, and so does a face" {
  set_time_limit(120s)
  pair = each(2, 4, 6)
  (width, height) = each((1280, 760), (320, 568))
  shift = List.filled_by(20, i => i).min_by(it => least_gap(it, pair)) else panic("there are 20")
  tab = practicing([(shift, pair)])
  tab.resize(width, height)
  for i, (middle, radius) in drawn_discs(tab, ".letter") {
    key = "{Char(u8('a' + i))}"
    for (x, y) in [(0.0, 0.0), (-0.7, -0.7), (-0.7, 0.7), (0.7, -0.7), (0.7, 0.7)] {
      // The tap takes back the key's trace, or is refused as the key was.
      tab.press(key)
      is_unlit = traced(tab) == ""
      tap_at(tab, middle.x + x * radius, middle.y + y * radius)
      expect text_of(tab, ".stage [aria-pressed=true]") == ""
        and tab.is_visible(no_light) == is_unlit
    }
  }

  for i, face in drawn_shoppers(tab) {
    tap_at(tab, face.x, face.y)
    expect text_of(tab, ".stage [aria-pressed=true]") == "{i + 1}"
    tab.press("{i + 1}")
  }
}
