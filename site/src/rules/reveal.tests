import ./geometry { point }
import ./light { beams }
import ./samples { periscope, periscope_puzzle }

fn fates_shown(waves: F64) -> Int {
  periscope_puzzle().shoppers.count(shopper => Reveal { waves }.shows_fate_of(shopper, 2))
}

expect [-1.0, 0.1, 1.0, 1.1, 2.0, 2.9, 3.0].map(fates_shown) == [0, 0, 1, 1, 2, 3, 6]

expect [-0.5, 0.0, 0.1, 1.0, 1.1].map(waves => Reveal { waves }.newest_wave())
  == [none, none, 0, 0, 1]

expect Reveal.through(1).statues_in(Round(periscope_puzzle(), none)) == 2

test "a line grows one leg at a time" {
  line = periscope_puzzle().shoppers[2].line else panic("there's no line")
  expect Reveal { waves: 0.0 }.legs(line).is_empty()
  expect Reveal { waves: 1.5 }.legs(line).map(leg => leg.to)
    == [point(600.0, 100.0), point(600.0, 475.0)]
  expect Reveal.through(2).legs(line) == line.legs.map(leg => leg.path)
}

test "a beam keeps pace with the lines in it" {
  beam = beams(periscope(), 2)[1]
  so_far = Beam { ..beam, corners: Reveal { waves: 1.5 }.outline(beam) }
  expect so_far.covers(point(600.0, 473.0)) and not so_far.covers(point(600.0, 477.0))
}
