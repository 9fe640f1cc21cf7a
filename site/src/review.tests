import test_tabs { BrowserTab, css, wait }
import ./device { phone_of }
import ./picture { drawn_shop, numbers_in }
import ./player {
  answer, blindfold, first_round, next_pair, point_at_floor, review_of, shopper, step, steps,
  text_of,
}
import ./rules/geometry { Point, point }

with test_tabs

fn after_blindfolding(numbers: [Int]) -> BrowserTab {
  tab = first_round()
  blindfold(tab, numbers)
  wait(4s)
  answer(tab, [])
  tab
}

test "a flawless round lists its bonuses" {
  tab = after_blindfolding([2, 3])
  expect text_of(tab, ".review h3") == "Flawless!"
  expect text_of(tab, ".ledger dt") == "Saved × 2 | No mistakes | Seconds to spare × 16 | This pair"
  expect text_of(tab, ".ledger dd") == "+200 | +100 | +160 | +460"
  expect text_of(tab, ".score b") == "460" and tab.count(css(".pair-flawless")) == 1
}

test "a round with mistakes lists what they cost" {
  tab = after_blindfolding([1, 3, 4])
  expect text_of(tab, ".review h3") == "One statue. It wears off."
  expect text_of(tab, ".ledger dt")
    == "Saved × 1 | Turned to stone × 1 | Wasted blindfolds × 2 | This pair"
  expect text_of(tab, ".ledger dd") == "+100 | −100 | −100 | −100"
}

test "one wasted blindfold loses the bonuses" {
  tab = after_blindfolding([2, 3, 4])
  expect text_of(tab, ".review h3") == "All safe, but you overdid it."
  expect text_of(tab, ".ledger dd") == "+200 | −50 | +150" and tab.count(css(".pair-flawed")) == 1
}

test "the gaze can be wound back, which changes neither the score nor the next reveal" {
  tab = after_blindfolding([])
  tab.click("Direct")
  expect tab.count(css(".beam")) == 1 and text_of(tab, ".shopper:has(.stone) .tag") == "2"
  expect text_of(tab, ".waves [aria-pressed=true]") == "Direct"
    and text_of(tab, ".score b") == "−200"

  next_pair(tab)
  answer(tab, [])
  expect text_of(tab, ".waves [aria-pressed=true]") == "Direct | 1 bounce"
}

test "tapping a shopper explains them alone, and tapping again brings back the rest" {
  tab = after_blindfolding([])
  tab.click("3, Cleo")
  expect text_of(tab, ".explanation") == "Cleo can see the basilisk after 1 bounce."
  expect tab.count(css(".leg")) == 2 and text_of(tab, ".outcome") == "Statue | Statue"
  tab.click("2, Bo")
  expect text_of(tab, ".explanation") == "Bo can see the basilisk directly."
  tab.click("1, Ada")
  expect text_of(tab, ".explanation") == "Ada is safe. A mirror is in the way."
  expect tab.count(css(".leg")) == 0 and tab.count(css(".missed")) == 1
  tab.click("1, Ada")
  expect tab.count(css(".leg")) == 3 and tab.count(css(".missed, .probe")) == 0
}

test "the cross is drawn on the mirror that's in the way" {
  tab = review_of(7, 1)
  tab.click("1, Ada")
  [x, y, _] = numbers_in(tab, css(".stop"), "transform") else panic("it isn't placed")
  expect drawn_shop(tab).mirrors.any(mirror => mirror.glass.distance_to(point(x, y)) < 0.5)
}

// The two ends of each leg, in whole centimeters.
fn dashed_legs(tab: BrowserTab) -> List<List<F64>> {
  List.filled_by(tab.count(css(".missed")), i => {
    numbers_in(tab, css(":nth-child({i + 1} of .missed)"), "points").map(number => number.round())
  })
}

fn drawn_cross(tab: BrowserTab) -> Point {
  [x, y, _] = numbers_in(tab, css(".stop"), "transform") else panic("it isn't placed")
  point(x.round(), y.round())
}

test "a reflection that a mirror stops is drawn, for a shopper or a spot on the floor" {
  tab = review_of(40, 1)
  tab.click("3, Cleo")
  expect text_of(tab, ".explanation") == "Cleo is safe. A mirror is in the way."
  expect dashed_legs(tab) == [[533.0, 418.0, 700.0, 209.0], [700.0, 209.0, 322.0, 247.0]]
  expect drawn_cross(tab) == point(465.0, 233.0)

  point_at_floor(tab, 200.0, 280.0)
  tab.pointer_down()
  expect text_of(tab, ".explanation") == "Someone standing here is safe. A mirror is in the way."
  expect dashed_legs(tab) == [[533.0, 418.0, 704.0, 216.0], [704.0, 216.0, 200.0, 280.0]]
  expect drawn_cross(tab) == point(463.0, 247.0)
}

test "a safe place that has no reason gets just the limit, and no line" {
  tab = review_of(7, 1)
  tab.click("1, Ada")
  expect tab.count(css(".missed")) == 1 and drawn_cross(tab) == point(336.0, 205.0)
  tab.click("4, Dev")
  expect text_of(tab, ".explanation") == "Dev is safe. No sight line gets here within 1 bounce."
  expect tab.count(css(".missed, .stop, .leg")) == 0
}

test "the limit in an explanation is that pair's" {
  set_time_limit(120s)
  tab = review_of(0, 4)
  tab.click("1, Juno")
  expect text_of(tab, ".explanation") == "Juno is safe. No sight line gets here within 2 bounces."
}

test "a shelf that comes before a mirror gets the cross, for a shopper or a spot on the floor" {
  set_time_limit(120s)
  tab = review_of(8, 4)
  tab.click(shopper(1))
  expect text_of(tab, ".explanation") == "Juno is safe. A shelf and a mirror are both in the way."
  expect tab.attribute(css(".missed"), "points") == "689.3,205.7 160.0,323.0"
  expect tab.attribute(css(".stop"), "transform") == "translate(518.4,243.6) rotate(0.00)"

  point_at_floor(tab, 230.0, 308.0)
  tab.pointer_down()
  expect text_of(tab, ".explanation")
    == "Someone standing here is safe. A shelf and a mirror are both in the way."
  expect tab.attribute(css(".stop"), "transform") == "translate(519.2,243.6) rotate(0.00)"
}

test "the reflection that's drawn falling off a mirror is one that stays in the shop" {
  set_time_limit(120s)
  tab = review_of(3786, 7)
  tab.click(shopper(1))
  expect text_of(tab, ".explanation")
    .ends_with(" is safe. From this angle, the reflection falls off the end of the mirror.")
  expect tab.count(css(".missed")) == 3
  expect tab.attribute(css(".stop"), "transform") == "translate(602.1,126.8) rotate(0.00)"
}

test "the next pair doesn't open with an explanation" {
  tab = after_blindfolding([])
  tab.click("3, Cleo")
  step(tab, "Next pair")
  expect tab.count(css(".evidence, .probe")) == 0
}

test "dragging across the floor explains each spot, until it's let go" {
  tab = after_blindfolding([])
  point_at_floor(tab, 400.0, 220.0)
  tab.pointer_down()
  expect text_of(tab, ".explanation") == "Someone standing here can see the basilisk directly."
  point_at_floor(tab, 40.0, 100.0)
  tab.pointer_up()
  point_at_floor(tab, 400.0, 220.0)
  expect text_of(tab, ".explanation") == "Someone standing here is safe. A shelf is in the way."
}

fn drag_finger(tab: BrowserTab, x: F64, y: F64) {
  tab.finger_down(css(".stage > svg"), 450.0, 300.0)
  tab.finger_move(css(".stage > svg"), x, y)
  tab.finger_up()
}

test "a finger that's dragged down the floor takes the spot with it" {
  tab = phone_of((360, 640)).tab
  steps(tab, ["Open the shop", "I’m ready"])
  answer(tab, [])
  drag_finger(tab, 450.0, 550.0)
  expect tab.attribute(css(".probe"), "transform") == "translate(450.0,550.0) rotate(0.00)"
}

test "the spot follows a finger in any direction, and the shop stays where it is" {
  set_time_limit(120s)
  tab = phone_of((360, 640)).tab
  steps(tab, ["Open the shop", "I’m ready"])
  answer(tab, [])
  shop = tab.bounding_box(css(".stage"))
  for x in [250, 450, 650] {
    for y in [100, 300, 500] {
      drag_finger(tab, F64(x), F64(y))
      expect tab.attribute(css(".probe"), "transform") == "translate({x}.0,{y}.0) rotate(0.00)"
      expect tab.bounding_box(css(".stage")) == shop
    }
  }
}

test "a finger on the floor scrolls a page that doesn't fit, while there's nothing to explain" {
  tab = phone_of((360, 640)).tab
  steps(tab, ["Open the shop", "I’m ready"])
  answer(tab, [])
  step(tab, "Next pair")
  tab.resize(360, 400)
  top = tab.bounding_box(css(".stage")).y
  drag_finger(tab, 450.0, 50.0)
  expect tab.bounding_box(css(".stage")).y < top
}

test "pressing the floor gives nothing away while the clock runs" {
  tab = first_round()
  point_at_floor(tab, 400.0, 220.0)
  tab.pointer_down()
  expect tab.count(css(".evidence, .probe")) == 0
}
