// The soundtrack rings each time that the newest wave changes.
test "a reveal rings once for the direct gaze and once for each bounce" {
  var session = Session(7, false), rung = Set<Int>()
  session.advance()
  while session.phase() == :revealing {
    session.unfold(16ms)
    if session.shown()?.newest_wave() is some(bounces) { rung.add(bounces) }
  }

  expect rung == Set.of([0, 1])
}
