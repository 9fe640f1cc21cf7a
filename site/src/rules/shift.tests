test "a shift goes through each fitting once, and skips none" {
  var shift = Shift(5, true)
  for fitting in Fitting.all {
    shift.move_on()
    expect shift.fitting() == fitting and shift.round.seconds_left() == Int(fitting.seconds)
    shift.finish_round()
    shift.move_on()
  }

  expect shift.fitting() == :goggles and shift.round.is_over
}

expect Shift(5, false).round.seconds_left() is none

test "each round is the puzzle that the shift's seed gives for its fitting" {
  var shift = Shift(5, false)
  for fitting in Fitting.all {
    expect shift.round.puzzle == layout.design(fitting, 5)
    shift.finish_round()
    shift.move_on()
  }
}
