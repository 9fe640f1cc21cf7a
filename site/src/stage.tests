import test_tabs { BrowserTab, css, wait }
import ./picture { drawn_discs, drawn_piece, drawn_shop, drawn_shoppers, lit_places, numbers_in }
import ./player { answer, blindfold, first_round, review_of, round_of, step, text_of }
import ./rules/geometry { Segment, outline, point, segment }

with test_tabs

test "the gaze unfolds bounce by bounce, and the waste shows last" {
  tab = first_round()
  blindfold(tab, [1, 2])
  expect tab.count(css(".beam, .leg, .outcome")) == 0
  tab.click("Glasses off!")

  wait(1800ms)
  expect tab.count(css(".beam")) == 1 and tab.count(css(".leg")) == 2
  expect text_of(tab, ".outcome") == "Saved" and tab.count(css(".stone")) == 0

  wait(1300ms)
  expect tab.count(css(".beam.wave-1")) > 0 and tab.count(css(".leg")) == 3
  expect text_of(tab, ".outcome") == "Saved | Statue" and text_of(tab, ".score b") == "0"
  expect text_of(tab, ".shopper:has(.stone) .tag") == "3"

  wait(500ms)
  expect text_of(tab, ".outcome") == "Wasted | Saved | Statue" and text_of(tab, ".score b") == "−50"
}

test "it's too late for a blindfold once the glasses are off" {
  tab = first_round()
  tab.click("Glasses off!")
  blindfold(tab, [3])
  wait(5s)
  expect text_of(tab, ".outcome") == "Statue | Statue"
}

test "the statues are gone by the next pair" {
  tab = review_of(7, 1)
  expect tab.count(css(".stage .stone")) == 2
  step(tab, "Next pair")
  expect tab.count(css(".shopper")) == 5 and tab.count(css(".stone, .beam, .leg, .outcome")) == 0
}

// Bo's line has one leg, and Cleo's has two.
test "the statues' lines are bold and drawn last, and the rest fades only if there are any" {
  set_time_limit(120s)
  (saved, bold_legs, faint_legs) =
    each(([2, 4], 2, 1), ([3, 4], 1, 2), ([1, 4], 3, 0), ([2, 3], 0, 0))
  tab = first_round()
  answer(tab, saved)
  expect tab.count(css(".bold .leg")) == bold_legs and tab.count(css(".leg")) == 3
  expect tab.count(css(".behind-statues .leg")) == faint_legs
  expect (tab.count(css(".behind-statues .beam")) > 0) == (bold_legs > 0)
  expect tab.count(css(".behind-statues .bold, .bold ~ .behind-statues")) == 0
}

test "the light spreads out from the eye, and a shopper is stone only once it's on them" {
  tab = first_round()
  places = drawn_shoppers(tab)
  tab.click("Glasses off!")
  wait(1s)
  expect tab.count(css(".beam")) == 1
  expect lit_places(tab, places).is_empty() and tab.count(css(".stone")) == 0
  wait(700ms)
  expect lit_places(tab, places) == [places[1]] and tab.count(css(".stone")) == 1
}

fn drawn_back(tab: BrowserTab, index: Int) -> List<Segment> {
  back = drawn_piece(tab, ".mirror", index, ".backing")
  part = css(":nth-child({index + 1} of .mirror) .backing")
  across = back.step().quarter_turn() * (1.0 / back.length())
  near = across * numbers_in(tab, part, "y")[0]
  far = near + across * numbers_in(tab, part, "height")[0]
  outline([back.from + near, back.to + near, back.to + far, back.from + far])
}

// Dev's line runs close behind a mirror, and almost parallel to it.
test "a sight line that passes behind a mirror isn't drawn through its wooden back" {
  tab = review_of(7461, 1)
  tab.click("4, Dev")
  [a, b, c, d] = numbers_in(tab, css(".leg"), "points") else panic("there's no line")
  for index in 0..tab.count(css(".mirror")) {
    expect not drawn_back(tab, index).any(side => side.touches(segment(point(a, b), point(c, d))))
  }
}

test "on a phone, no outcome covers a face or a mirror" {
  set_time_limit(120s)
  tab = round_of(40, 8)
  answer(tab, [1, 2, 3, 4])
  (mirrors, faces) = (drawn_shop(tab).mirrors, drawn_shoppers(tab))
  for (width, height) in [(320, 568), (390, 800), (844, 390), (600, 960)] {
    tab.resize(width, height)
    (marks, rings) = (drawn_discs(tab, ".outcome"), drawn_discs(tab, ".ring"))
    expect marks.size == 7 and rings.size == 7
    for (middle, radius) in marks {
      expect radius > 12.0 and faces.all(face => face.distance_to(middle) > radius + 18.0)
    }

    // The designer leaves this much room round everyone, so other shops are clear too.
    for (middle, radius) in marks + rings {
      expect faces.any(face => face.distance_to(middle) + radius < 44.0)
      expect mirrors.all(mirror => mirror.glass.distance_to(middle) > radius + 3.0)
    }
  }

  expect text_of(tab, "dt:has(.key.wasted)") == "Wasted blindfolds × 1"
}
