import ./samples { periscope_puzzle }

// The first three of the six shoppers are exposed, and there are four blindfolds.
fn played(indexes: [Int], time: Duration? = 10s) -> Round {
  var round = Round(periscope_puzzle(), time)
  for index in indexes { round.toggle(index) }

  round
}

test "each fate has its price" {
  round = played([0, 2, 3])
  expect round.fates() == [:saved, :statue, :saved, :wasted, :left_alone, :left_alone]
  expect round.score() == 50
}

test "only a flawless round earns a bonus, which counts the seconds that the clock shows" {
  var round = played([0, 1, 2])
  round.tick(3500ms)
  expect (round.seconds_left(), round.score()) == (7, 470)
  expect played([0, 1, 2], time: none).score() == 400
  expect played([0, 1, 2, 3]).score() == 250
  expect played([0, 1]).score() == 100
}

test "an empty pile is refilled by taking a blindfold back" {
  var round = played([2, 3, 4, 5])
  expect round.toggle(0) fails Refusal.none_left
  round.toggle(5)
  round.toggle(0)
  expect round.blindfolded == [true, false, true, true, true, false]
}

test "the round ends when its time does" {
  var round = played([])
  round.tick(9999ms)
  expect not round.is_over and round.seconds_left() == 1
  round.tick(each(1ms, 1h))
  expect round.is_over and round.seconds_left() == 0
  expect round.toggle(0) fails Refusal.too_late
}

test "the clock stops when the player finishes early" {
  var round = played([])
  round.finish()
  round.tick(1s)
  expect round.is_over and round.seconds_left() == 10
}

test "a round with no clock waits" {
  var round = played([], time: none)
  round.tick(1h)
  expect not round.is_over
}

test "the clock doesn't show 0 while there's any time left" {
  var round = played([])
  round.tick(10s - 1us)
  expect not round.is_over and round.seconds_left() == 1
}
