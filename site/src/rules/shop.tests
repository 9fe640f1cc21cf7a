// This runs along the top of the floor, from 100 to 200, and faces down.
const mirror = Mirror { glass: segment(point(100.0, 0.0), point(200.0, 0.0)) }

test "a mirror shows an image only to those who can see it through the glass" {
  image = mirror.image_of(point(50.0, 100.0)) else panic("there's no image")
  expect image == point(50.0, -100.0)
  expect mirror.shows_at(image, point(250.0, 100.0)) == point(150.0, 0.0)

  // Standing square in front of the mirror isn't enough.
  expect mirror.shows_at(image, point(120.0, 100.0)) is none
  expect mirror.shows_at(image, point(360.0, 100.0)) is none
}

test "a mirror's back shows nothing" {
  expect mirror.image_of(point(150.0, -10.0)) is none
  expect mirror.shows_at(point(150.0, -100.0), point(150.0, -10.0)) is none
}

test "a mirror faces the way that it's told to" (degrees: u16) {
  turned = Mirror.facing(F64(degrees), point(0.0, 0.0), 100.0)
  expect turned.image_of(direction(F64(degrees) + 85.0)) is not none
  expect turned.image_of(direction(F64(degrees) + 95.0)) is none
}

test "the gaze reaches 55 degrees to each side" (heading: u16) {
  basilisk = Basilisk { eye: point(300.0, 200.0), heading: F64(heading) }
  turn = each(-180.0, -56.0, -54.0, 0.0, 54.0, 56.0)
  spot = basilisk.eye + direction(basilisk.heading + turn) * 90.0
  expect basilisk.faces(spot) == (turn.abs() < 55.0)
}

test "a shelf's sides go round its spine" {
  shelf = Shelf { spine: segment(point(0.0, 0.0), point(72.0, 0.0)) }
  expect shelf.sides().map(side => side.from)
    == [point(0.0, 18.0), point(72.0, 18.0), point(72.0, -18.0), point(0.0, -18.0)]
}
