import ./samples { periscope_puzzle }

test "a shift's tallies add up its rounds" {
  var rounds = List.filled(3, Round(periscope_puzzle(), none))
  for index in [0, 1, 4] { rounds[0].toggle(index) }
  rounds[1].toggle(0)

  expect (total(rounds, :saved), total(rounds, :statue), total(rounds, :wasted)) == (3, 6, 1)
  expect [0, 1, 2, 3].map(bounces => spotted(rounds, bounces)).map(it => (it.saved, it.out_of))
    == [(2, 3), (1, 3), (0, 3), (0, 0)]
  expect rank(rounds) == "Floor Manager"
}
