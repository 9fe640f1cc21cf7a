import ./fittings { Fitting }

fn first_try(shift: u32, pair: Int) -> Practice {
  Practice(Missed { seed: shift, fitting: Fitting.all[pair - 1], flip: :left_to_right })
}

fn played_right(take practice: Practice) -> Practice {
  for index, is_exposed in answers(practice.round.puzzle) {
    if is_exposed { practice.toggle(index) }
  }

  practice.finish_round()
  practice
}

fn extra_round_of(shift: u32, pair: Int) -> Practice? {
  played_right(first_try(shift, pair)).extra_round()
}

test "an extra round has the new answers, and can't be followed by another" {
  extra = extra_round_of(3, 2) else panic("it isn't offered")
  expect answers(extra.round.puzzle) == [true, true, true, false, false]
  expect extra.round.blindfolds_left() == 4 and extra.round.puzzle.sight.limit == 2
  expect played_right(extra).round.is_flawless() and played_right(extra).extra_round() is none
}

test "there's no extra round where nobody's answer would change" {
  expect first_try(40, 1).round.puzzle.with_one_more_bounce() is not none
  expect extra_round_of(40, 1) is none
}

test "there's no extra round at a limit of three, though a fourth bounce would expose someone" {
  puzzle = first_try(4, 7).round.puzzle
  harder = puzzle.with_one_more_bounce() else panic("it's borderline")
  expect answers(harder) != answers(puzzle) and extra_round_of(4, 7) is none
}

test "there's no extra round where the new light's edge would cross a head" {
  expect extra_round_of(3814, 2) is none
}
