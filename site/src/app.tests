// Plays whole shifts as a careful person would: from the picture alone, with a ruler.
import test_tabs { BrowserTab, css, wait }
import ./picture {
  as_shown, drawn_discs, drawn_piece, drawn_shop, drawn_shoppers, numbers_in, points_in,
}
import ./player {
  answer, first_round, next_pair, point_at_floor, practicing, quiet_tab, review_of, round_of, step,
  steps, text_of,
}
import ./rules/geometry { Point, Segment, direction, outline, point, segment }
import ./rules/light { Beam }
import ./rules/rays { fire_ray }
import ./rules/shop { Shop }

with test_tabs

// Fires rays across the wedge that's drawn, for as many bounces as the page states.
fn numbers_in_danger(tab: BrowserTab, shop: Shop, places: [Point]) -> List<Int> {
  limit = text_of(tab, ".limit b").cut(' ').0.to_int() else panic("no limit is stated")
  [x, y, ..] = numbers_in(tab, css(".wedge-edges"), "d") else panic("there's no wedge")
  var stretches = List<Segment>()
  for turn in -274..=274 {
    stretches.append(
      fire_ray(shop, shop.basilisk.heading + point(x, y).degrees() * F64(turn) / 275.0, limit)
    )
  }

  List
    .filled_by(places.size, i => i + 1)
    .filter(number => stretches.any(ray => ray.distance_to(places[number - 1]) < 8.0))
}

// Each line that's drawn follows a real ray, from the basilisk's eye to its shopper.
fn check_lines(tab: BrowserTab, shop: Shop, targets: [Point]) {
  expect tab.count(css(".sight-line")) == targets.size
  for i, target in targets {
    line = ":nth-child({i + 1} of .sight-line)"
    legs = List.filled_by(tab.count(css("{line} .leg")), wave => {
      [a, b, c, d] = numbers_in(tab, css("{line} .wave-{wave} .leg"), "points") else panic("no leg")
      segment(as_shown(tab, point(a, b)), as_shown(tab, point(c, d)))
    })

    ray = fire_ray(shop, legs[0].step().degrees(), legs.size - 1)
    for wave, leg in legs {
      expect leg.from.distance_to(ray[wave].from) < 2.0 and ray[wave].distance_to(leg.to) < 2.0
    }

    expect legs[legs.size - 1].to.distance_to(target) < 0.1
  }
}

fn drawn_beams(tab: BrowserTab) -> List<Beam> {
  List.filled_by(tab.count(css(".beam")), i => {
    corners = points_in(tab, css(":nth-child({i + 1} of .beam)"))
    Beam { source: corners[0], window: segment(corners[1], corners[0]), bounces: 0, corners }
  })
}

fn lit_places(tab: BrowserTab, places: [Point]) -> List<Point> {
  beams = drawn_beams(tab)
  places.filter(place => beams.any(beam => beam.covers(place)))
}

test "what's drawn is enough to play a flawless shift, and the sight lines agree with it" {
  set_time_limit(120s)
  tab = quiet_tab(link: "/?shift={each(12, 20270108)}")
  steps(tab, ["Open the shop", "I’m ready"])
  for pair in 1..=8 {
    (shop, places) = (drawn_shop(tab), drawn_shoppers(tab))
    numbers = numbers_in_danger(tab, shop, places)
    answer(tab, numbers)
    expect text_of(tab, ".review h3") == "Flawless!"
    targets = numbers.map(number => places[number - 1])
    check_lines(tab, shop, targets)
    expect lit_places(tab, places) == targets
    if pair == 8 { step(tab, "Close up") } else { next_pair(tab) }
  }

  expect text_of(tab, ".receipt h1") == "Perseus of Retail"
}

test "what's drawn is right for each flip, so a try can be flawless from the picture alone" {
  set_time_limit(120s)
  (pair, misses) = (each(2, 5, 8), each(0..3))
  tab = practicing([(12, pair)])
  for _ in 0..misses {
    answer(tab, [])
    step(tab, "Next shop")
  }

  (shop, places) = (drawn_shop(tab), drawn_shoppers(tab))
  numbers = numbers_in_danger(tab, shop, places)
  for number in numbers { tab.press("{number}") }

  answer(tab, [])
  expect text_of(tab, ".review h3") == "Flawless!"
  targets = numbers.map(number => places[number - 1])
  expect lit_places(tab, places) == targets

  // The lines keep the shift's order, which only the second try doesn't reverse.
  check_lines(tab, shop, if misses == 1 { targets } else { targets.reversed() })
}

// In all but the last of these the pile has to grow by one, and the last has two beams on one head.
test "an extra round can be flawless from the picture alone, in each flip" {
  set_time_limit(120s)
  (shift, pair, misses, pile) = each((3, 3, 0, 3), (3, 3, 1, 3), (7, 6, 2, 4), (424, 2, 0, 4))
  tab = practicing([(shift, pair)])
  for _ in 0..misses {
    answer(tab, [])
    step(tab, "Next shop")
  }

  answer(tab, numbers_in_danger(tab, drawn_shop(tab), drawn_shoppers(tab)))
  step(tab, "One more bounce")
  (shop, places) = (drawn_shop(tab), drawn_shoppers(tab))
  numbers = numbers_in_danger(tab, shop, places)
  expect text_of(tab, ".pile h3") == "{pile} blindfolds left"
  answer(tab, numbers)
  expect text_of(tab, ".review h3") == "Flawless!"
  targets = numbers.map(number => places[number - 1])
  expect lit_places(tab, places) == targets
  check_lines(tab, shop, if misses == 1 { targets } else { targets.reversed() })
}

test "the light spreads out from the eye, and a shopper is stone only once it's on them" {
  tab = first_round()
  places = drawn_shoppers(tab)
  tab.click("Glasses off!")
  wait(1s)
  expect tab.count(css(".beam")) == 1
  expect lit_places(tab, places).is_empty() and tab.count(css(".stone")) == 0
  wait(700ms)
  expect lit_places(tab, places) == [places[1]] and tab.count(css(".stone")) == 1
}

test "the cross is drawn on the mirror that's in the way" {
  tab = review_of(7, 1)
  tab.click("1, Ada")
  [x, y, _] = numbers_in(tab, css(".stop"), "transform") else panic("it isn't placed")
  expect drawn_shop(tab).mirrors.any(mirror => mirror.glass.distance_to(point(x, y)) < 0.5)
}

fn drawn_back(tab: BrowserTab, index: Int) -> List<Segment> {
  back = drawn_piece(tab, ".mirror", index, ".backing")
  part = css(":nth-child({index + 1} of .mirror) .backing")
  across = back.step().quarter_turn() * (1.0 / back.length())
  near = across * numbers_in(tab, part, "y")[0]
  far = near + across * numbers_in(tab, part, "height")[0]
  outline([back.from + near, back.to + near, back.to + far, back.from + far])
}

// Dev's line runs close behind a mirror, and almost parallel to it.
test "a sight line that passes behind a mirror isn't drawn through its wooden back" {
  tab = review_of(7461, 1)
  tab.click("4, Dev")
  [a, b, c, d] = numbers_in(tab, css(".leg"), "points") else panic("there's no line")
  for index in 0..tab.count(css(".mirror")) {
    expect not drawn_back(tab, index).any(side => side.touches(segment(point(a, b), point(c, d))))
  }
}

// The two ends of each leg, in whole centimeters.
fn dashed_legs(tab: BrowserTab) -> List<List<F64>> {
  List.filled_by(tab.count(css(".missed")), i => {
    numbers_in(tab, css(":nth-child({i + 1} of .missed)"), "points").map(number => number.round())
  })
}

fn drawn_cross(tab: BrowserTab) -> Point {
  [x, y, _] = numbers_in(tab, css(".stop"), "transform") else panic("it isn't placed")
  point(x.round(), y.round())
}

test "a reflection that a mirror stops is drawn, for a shopper or a spot on the floor" {
  tab = review_of(40, 1)
  tab.click("3, Cleo")
  expect text_of(tab, ".explanation") == "Cleo is safe. A mirror is in the way."
  expect dashed_legs(tab) == [[533.0, 418.0, 700.0, 209.0], [700.0, 209.0, 322.0, 247.0]]
  expect drawn_cross(tab) == point(465.0, 233.0)

  point_at_floor(tab, 200.0, 280.0)
  tab.pointer_down()
  expect text_of(tab, ".explanation") == "Someone standing here is safe. A mirror is in the way."
  expect dashed_legs(tab) == [[533.0, 418.0, 704.0, 216.0], [704.0, 216.0, 200.0, 280.0]]
  expect drawn_cross(tab) == point(463.0, 247.0)
}

test "a safe place that has no reason gets just the limit, and no line" {
  tab = review_of(7, 1)
  tab.click("1, Ada")
  expect tab.count(css(".missed")) == 1 and drawn_cross(tab) == point(336.0, 205.0)
  tab.click("4, Dev")
  expect text_of(tab, ".explanation") == "Dev is safe. No sight line gets here within 1 bounce."
  expect tab.count(css(".missed, .stop, .leg")) == 0
}

test "the limit in an explanation is that pair's" {
  set_time_limit(120s)
  tab = review_of(0, 4)
  tab.click("1, Juno")
  expect text_of(tab, ".explanation") == "Juno is safe. No sight line gets here within 2 bounces."
}

test "on a phone, no outcome covers a face or a mirror" {
  set_time_limit(120s)
  tab = round_of(40, 8)
  answer(tab, [1, 2, 3, 4])
  (mirrors, faces) = (drawn_shop(tab).mirrors, drawn_shoppers(tab))
  for (width, height) in [(320, 568), (390, 800), (844, 390), (600, 960)] {
    tab.resize(width, height)
    (marks, rings) = (drawn_discs(tab, ".outcome"), drawn_discs(tab, ".ring"))
    expect marks.size == 7 and rings.size == 7
    for (middle, radius) in marks {
      expect radius > 12.0 and faces.all(face => face.distance_to(middle) > radius + 18.0)
    }

    // The designer leaves this much room round everyone, so other shops are clear too.
    for (middle, radius) in marks + rings {
      expect faces.any(face => face.distance_to(middle) + radius < 44.0)
      expect mirrors.all(mirror => mirror.glass.distance_to(middle) > radius + 3.0)
    }
  }

  expect text_of(tab, "dt:has(.key.wasted)") == "Wasted blindfolds × 1"
}

test "random clicks and keys break nothing" {
  set_time_limit(120s)
  first_round().run_random_steps(80)
}

test "random clicks and keys break nothing in practice" {
  set_time_limit(120s)
  practicing([(40, 8), (40, 4), (40, 1)]).run_random_steps(80)
}
