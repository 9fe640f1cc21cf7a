import ./samples { periscope_puzzle }

test "a shift's tallies add up its rounds" {
  var rounds = List.filled(3, Round(periscope_puzzle(), none))
  for index in [0, 1, 4] { rounds[0].toggle(index) }
  rounds[1].toggle(0)

  expect (total(rounds, :saved), total(rounds, :statue), total(rounds, :wasted)) == (3, 6, 1)
  expect [0, 1, 2, 3].map(bounces => spotted(rounds, bounces)).map(it => (it.saved, it.out_of))
    == [(2, 3), (1, 3), (0, 3), (0, 0)]
  expect rank(rounds) == "Floor Manager"
}

test title_for {
  0, 0  => "Perseus of Retail"
  0, 1  => "Master Optician"
  2, 3  => "Master Optician"
  3, 0  => "Floor Manager"
  0, 4  => "Floor Manager"
  6, 6  => "Floor Manager"
  0, 7  => "Health and Safety Officer"
  6, 7  => "Health and Safety Officer"
  7, 0  => "Saturday Help"
  14, 9 => "Saturday Help"
  15, 0 => "Curator of Sculpture"
}
