test "a shift goes through each fitting once, and skips none" {
  var shift = Shift(5, true)
  for fitting in Fitting.all {
    shift.move_on()
    expect shift.fitting() == fitting and shift.round.seconds_left() == Int(fitting.seconds)
    shift.round.finish()
    shift.move_on()
  }

  expect shift.fitting() == :goggles and shift.round.is_over
}

expect Shift(5, false).round.seconds_left() is none
