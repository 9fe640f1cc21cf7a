// Plays the whole game, both as a careful person would, from the picture alone with a ruler, and at
// random. A test of one part of the page goes in the file that's named for that part.
import test_tabs { BrowserTab, css, wait }
import ./picture { as_shown, drawn_shop, drawn_shoppers, lit_places, numbers_in }
import ./player {
  answer, explain, first_round, next_pair, practicing, quiet_tab, step, steps, text_of,
}
import ./rules/geometry { Point, Segment, point, segment }
import ./rules/rays { fire_ray }
import ./rules/shop { Shop }

with test_tabs

// Fires rays across the wedge that's drawn, for as many bounces as the page states.
fn numbers_in_danger(tab: BrowserTab, shop: Shop, places: [Point]) -> List<Int> {
  limit = text_of(tab, ".limit b").cut(' ').0.to_int() else panic("no limit is stated")
  [x, y, ..] = numbers_in(tab, css(".wedge-edges"), "d") else panic("there's no wedge")
  var stretches = List<Segment>()
  for turn in -274..=274 {
    stretches.append(
      fire_ray(shop, shop.basilisk.heading + point(x, y).degrees() * F64(turn) / 275.0, limit)
    )
  }

  List
    .filled_by(places.size, i => i + 1)
    .filter(number => stretches.any(ray => ray.distance_to(places[number - 1]) < 8.0))
}

// Each line that's drawn follows a real ray, from the basilisk's eye to its shopper.
fn check_lines(tab: BrowserTab, shop: Shop, targets: [Point]) {
  expect tab.count(css(".sight-line")) == targets.size
  for i, target in targets {
    line = ":nth-child({i + 1} of .sight-line)"
    legs = List.filled_by(tab.count(css("{line} .leg")), wave => {
      [a, b, c, d] = numbers_in(tab, css("{line} .wave-{wave} .leg"), "points") else panic("no leg")
      segment(as_shown(tab, point(a, b)), as_shown(tab, point(c, d)))
    })

    ray = fire_ray(shop, legs[0].step().degrees(), legs.size - 1)
    for wave, leg in legs {
      expect leg.from.distance_to(ray[wave].from) < 2.0 and ray[wave].distance_to(leg.to) < 2.0
    }

    expect legs[legs.size - 1].to.distance_to(target) < 0.1
  }
}

test "what's drawn is enough to play a flawless shift, and the sight lines agree with it" {
  set_time_limit(120s)
  tab = quiet_tab(link: "/?shift={each(12, 20270108)}")
  steps(tab, ["Open the shop", "I’m ready"])
  for pair in 1..=8 {
    (shop, places) = (drawn_shop(tab), drawn_shoppers(tab))
    numbers = numbers_in_danger(tab, shop, places)
    answer(tab, numbers)
    expect text_of(tab, ".review h3") == "Flawless!"
    targets = numbers.map(number => places[number - 1])
    check_lines(tab, shop, targets)
    expect lit_places(tab, places) == targets
    if pair == 8 { step(tab, "Close up") } else { next_pair(tab) }
  }

  expect text_of(tab, ".receipt h1") == "Perseus of Retail"
}

test "what's drawn is right for each flip, so a try can be flawless from the picture alone" {
  set_time_limit(120s)
  (pair, misses) = (each(2, 5, 8), each(0..3))
  tab = practicing([(12, pair)])
  for _ in 0..misses {
    answer(tab, [])
    step(tab, "Next shop")
  }

  (shop, places) = (drawn_shop(tab), drawn_shoppers(tab))
  numbers = numbers_in_danger(tab, shop, places)
  for number in numbers { tab.press("{number}") }

  answer(tab, [])
  expect text_of(tab, ".review h3") == "Flawless!"
  targets = numbers.map(number => places[number - 1])
  expect lit_places(tab, places) == targets

  // The lines keep the shift's order, which only the second try doesn't reverse.
  check_lines(tab, shop, if misses == 1 { targets } else { targets.reversed() })
}

// In all but the last of these the pile has to grow by one, and the last has two beams on one head.
test "an extra round can be flawless from the picture alone, in each flip" {
  set_time_limit(120s)
  (shift, pair, misses, pile) = each((3, 3, 0, 3), (3, 3, 1, 3), (7, 6, 2, 4), (424, 2, 0, 4))
  tab = practicing([(shift, pair)])
  for _ in 0..misses {
    answer(tab, [])
    step(tab, "Next shop")
  }

  answer(tab, numbers_in_danger(tab, drawn_shop(tab), drawn_shoppers(tab)))
  step(tab, "One more bounce")
  (shop, places) = (drawn_shop(tab), drawn_shoppers(tab))
  numbers = numbers_in_danger(tab, shop, places)
  expect text_of(tab, ".pile h3") == "{pile} blindfolds left"
  answer(tab, numbers)
  expect text_of(tab, ".review h3") == "Flawless!"
  targets = numbers.map(number => places[number - 1])
  expect lit_places(tab, places) == targets
  check_lines(tab, shop, if misses == 1 { targets } else { targets.reversed() })
}

test "README.md's example plays as it says" {
  tab = quiet_tab(link: "/?shift=7")
  steps(tab, ["Against the clock", "Open the shop", "I’m ready"])
  expect [".shopper", ".mirror", ".shelf"].map(part => tab.count(css(part))) == [4, 2, 1]
  steps(tab, ["2, Bo", "3, Cleo", "Glasses off!"])
  wait(5s)
  expect text_of(tab, ".score b, .review h3") == "300 | Flawless!"
  expect explain(tab, 1) == "Ada is safe. A mirror is in the way."
}

test "random clicks and keys break nothing" {
  set_time_limit(120s)
  first_round().run_random_steps(80)
}

test "random clicks and keys break nothing in practice" {
  set_time_limit(120s)
  practicing([(40, 8), (40, 4), (40, 1)]).run_random_steps(80)
}
