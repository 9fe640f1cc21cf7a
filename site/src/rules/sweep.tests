import ./samples { periscope }

fn square_at(x: F64, y: F64) -> Region {
  Region { x: Span { low: x - 2.0, high: x + 2.0 }, y: Span { low: y - 2.0, high: y + 2.0 } }
}

test "a small region gets an answer, unless it's across the edge of a beam" {
  expect reaches_all(periscope(), [], square_at(450.0, 100.0), none) == true
  expect reaches_all(periscope(), [0, 1], square_at(300.0, 500.0), none) == true

  // These are behind the basilisk, behind the shelf, and wide of the first mirror's beam.
  expect reaches_all(periscope(), [], square_at(220.0, 60.0), none) == false
  expect reaches_all(periscope(), [], square_at(480.0, 340.0), none) == false
  expect reaches_all(periscope(), [0], square_at(300.0, 500.0), none) == false

  // The wedge's edge passes through here.
  expect reaches_all(periscope(), [], square_at(370.0, 200.0), none) is none
}
