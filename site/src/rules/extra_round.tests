import ./fittings { Fitting }
import ./practice_list { Missed }

fn first_try(shift: u32, pair: Int) -> PracticeTry {
  PracticeTry(Missed { seed: shift, fitting: Fitting.all[pair - 1], flip: :left_to_right })
}

// This follows a flawless first try.
fn extra_round_of(shift: u32, pair: Int) -> ExtraRound? {
  var tried = first_try(shift, pair)
  for index, is_exposed in answers(tried.practice.round.puzzle) {
    if is_exposed { tried.toggle(index) }
  }

  tried.finish_round()
  ExtraRound.after(tried)
}

test "an extra round has the new answers, and can be played flawlessly" {
  var extra = extra_round_of(3, 2) else panic("it isn't offered")
  round = extra.practice.round
  expect answers(round.puzzle) == [true, true, true, false, false]
  expect round.blindfolds_left() == 4 and round.puzzle.sight.limit == 2
  for index in 0..3 { extra.toggle(index) }
  extra.finish_round()
  expect extra.practice.round.is_flawless()
}

test "there's no extra round where nobody's answer would change" {
  expect first_try(40, 1).practice.round.puzzle.with_one_more_bounce() is not none
  expect extra_round_of(40, 1) is none
}

test "there's no extra round at a limit of three, though a fourth bounce would expose someone" {
  puzzle = first_try(4, 7).practice.round.puzzle
  harder = puzzle.with_one_more_bounce() else panic("it's borderline")
  expect answers(harder) != answers(puzzle) and extra_round_of(4, 7) is none
}

test "there's no extra round where the new light's edge would cross a head" {
  expect extra_round_of(3814, 2) is none
}
