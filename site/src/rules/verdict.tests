import random
import ./fittings { Fitting }
import ./floor_plan { anywhere }
import ./geometry { point }
import ./layout { design }
import ./near_miss { Cause }
import ./rays { fire_ray }
import ./samples { periscope, random_shop }
import ./shop { Mirror, Shelf, Shop }

fn miss_at(x: F64, y: F64) -> (Cause, Point)? {
  :safe(some(miss)) = verdict_at(WhatIf(Sight(periscope(), 2)), point(x, y)) else return none
  (miss.cause, point(miss.stop.x.round(), miss.stop.y.round()))
}

test "the gaze fades at the mirror that's one too many" {
  expect miss_at(100.0, 200.0) == (:one_bounce_too_many, point(100.0, 500.0))
}

test "the gaze stops at the nearer side of a shelf" {
  expect miss_at(480.0, 340.0) == (:shelf_in_the_way, point(437.0, 282.0))
}

test "the gaze stops at a mirror that someone's behind" {
  expect miss_at(700.0, 100.0) == (:mirror_in_the_way, point(600.0, 100.0))
}

test "the gaze stops at the nearer end of a mirror or a shelf that it only grazes" {
  (basilisk, edge) = (periscope().basilisk, segment(point(500.0, 100.0), point(400.0, 100.0)))
  shelf = Shelf { spine: segment(point(500.0, 118.0), point(400.0, 118.0)) }
  shop =
    each(Shop { basilisk, mirrors: [Mirror { glass: edge }] }, Shop { basilisk, shelves: [shelf] })
  verdict = verdict_at(WhatIf(Sight(shop, 1)), point(700.0, 100.0))
  expect verdict is :safe(some(miss)) and miss.stop == point(400.0, 100.0)
}

test "a mirror that's met end-on gets the cross, though the line goes on to cross another" {
  shop = Shop {
    basilisk: periscope().basilisk,
    mirrors: [
      Mirror { glass: segment(point(600.0, 140.0), point(600.0, 60.0)) },
      Mirror { glass: segment(point(500.0, 100.0), point(400.0, 100.0)) },
    ],
  }

  verdict = verdict_at(WhatIf(Sight(shop, 1)), point(700.0, 100.0))
  expect verdict is :safe(some(miss)) and miss.stop == point(400.0, 100.0)
}

// The eye's image in the second mirror is at (1300, 500), and that mirror ends at (560, 540).
test "the gaze would have to bounce just past the end of a mirror" {
  expect miss_at(100.0, 580.0) == (:misses_the_glass, point(550.0, 550.0))
}

test "there's no near miss for someone who's exposed, or far from every beam" {
  expect miss_at(300.0, 500.0) is none
  expect miss_at(220.0, 60.0) is none
}

fn rounded(place: Point) -> Text { "({place.x.to_fixed(0)}, {place.y.to_fixed(0)})" }

// The cause, the line and the cross. Pairs and shoppers count from 1, as they do on the page.
fn dealt_miss(shift: u32, pair: Int, shopper: Int) -> (Cause, Text, Text)? {
  puzzle = design(Fitting.all[pair - 1], shift)
  spot = puzzle.shoppers[shopper - 1].spot.point()
  :safe(some(miss)) = verdict_at(WhatIf(puzzle.sight), spot) else return none
  corners = [miss.line.legs[0].path.from] + miss.line.legs.map(leg => leg.path.to)
  (miss.cause, corners.map(rounded).join(" "), rounded(miss.stop))
}

test "a mirror stops a reflection" {
  expect dealt_miss(40, 1, 3)
    == (:mirror_in_the_way, "(533, 418) (700, 209) (322, 247)", "(465, 233)")
}

test "a mirror's back stops a reflection" {
  expect dealt_miss(5, 8, 9)
    == (:mirror_in_the_way, "(371, 187) (342, 325) (755, 53)", "(493, 226)")
}

test "a mirror stops a line before its bounce" {
  expect dealt_miss(36, 4, 3)
    == (:mirror_in_the_way, "(364, 416) (655, 153) (182, 299)", "(531, 265)")
}

test "a mirror stops a line after three bounces" {
  expect dealt_miss(15, 7, 3)
    == (:mirror_in_the_way, "(643, 389) (539, 545) (343, 295) (544, 191) (171, 81)", "(303, 120)")
}

// Each of these shoppers has one line of one bounce and one of three, found in opposite orders.
test "of the lines that mirrors stop, the one with the fewest bounces is shown" {
  (puzzle, index) = each((design(:goggles, 15), 6), (design(:cinema, 45), 1))
  verdict = verdict_at(WhatIf(puzzle.sight), puzzle.shoppers[index].spot.point())
  expect verdict is :safe(some(miss))
    and miss.cause == :mirror_in_the_way
    and miss.line.bounces() == 1
}

test "a bounce too many comes before a reflection that a mirror stops" {
  expect dealt_miss(15, 3, 2) is some((:one_bounce_too_many, _, "(539, 439)"))
}

test "a direct line that meets a shelf and then a mirror is stopped by the shelf" {
  expect dealt_miss(8, 4, 1) == (:shelf_and_mirror, "(689, 206) (160, 323)", "(518, 244)")
  expect dealt_miss(21, 6, 4) == (:shelf_and_mirror, "(590, 466) (304, 123)", "(467, 319)")
}

test "a direct line that meets a mirror and then a shelf is stopped by the mirror" {
  expect dealt_miss(3, 3, 1) == (:mirror_in_the_way, "(666, 126) (100, 217)", "(472, 157)")
}

// An earlier mirror's line has its third bounce at (450, 604).
test "a line that bounces beyond a wall gives way to another mirror's" {
  expect dealt_miss(3786, 7, 1)
    == (:misses_the_glass, "(529, 243) (234, 399) (602, 127) (53, 355)", "(602, 127)")
}

fn is_on(edge: Segment, place: Point) -> Bool { edge.distance_to(place) < 0.001 }

fn degrees_apart(a: F64, b: F64) -> F64 { ((a - b + 180.0).floor_mod(360.0) - 180.0).abs() }

// This takes the glass to be endless.
fn reflects(mirror: Mirror, before: Segment, after: Segment) -> Bool {
  glass = mirror.glass
  turned = 2.0 * glass.step().degrees() - before.step().degrees()
  glass.side_of(before.to).abs() < 0.001
    and glass.side_of(before.from) > 0.0
    and degrees_apart(after.step().degrees(), turned) < 0.001
}

// The cross is on one of the edges, and the line touches none of them sooner.
fn is_first_touch(paths: [Segment], edges: [Segment], cross: Point) -> Bool {
  at = paths.find_where(path => is_on(path, cross)) else return false
  sooner = paths[..at] + [segment(paths[at].from, segment(paths[at].from, cross).at(0.9999))]
  edges.any(edge => is_on(edge, cross))
    and sooner.all(path => not edges.any(edge => path.touches(edge)))
}

// This goes only by what's drawn, and by the real shop.
fn check_reason(sight: Sight, place: Point, miss: NearMiss) {
  (shop, paths) = (sight.shop, miss.line.legs.map(leg => leg.path))
  bounces = paths.size - 1
  expect paths[0].from == shop.basilisk.eye and paths[bounces].to == place
  expect degrees_apart(paths[0].step().degrees(), shop.basilisk.heading) <= 55.0
  expect paths.all(path => 0.0 <= path.from.x <= 800.0 and 0.0 <= path.from.y <= 600.0)
  expect bounces <= sight.limit or miss.cause == :one_bounce_too_many

  overhang = if miss.cause == :misses_the_glass { 90.0 } else { 0.0 }
  for i in 1..paths.size {
    expect paths[i - 1].to == paths[i].from
    expect shop.mirrors.any(mirror => {
      reflects(mirror, paths[i - 1], paths[i])
        and mirror.glass.distance_to(paths[i].from) < overhang + 0.001
    })
  }

  if bounces == 0 {
    expect is_first_touch(paths, shelf_sides(shop) + glasses(shop), miss.stop)
  }

  match miss.cause {
    :shelf_in_the_way =>
      expect is_first_touch(paths, shop.shelves.flat_map(shelf => shelf.sides()), miss.stop)
    :mirror_in_the_way =>
      expect shop.mirrors.any(mirror => is_first_touch(paths, [mirror.glass], miss.stop))
    :shelf_and_mirror => {
      expect bounces == 0 and is_first_touch(paths, shelf_sides(shop), miss.stop)
      expect shop.mirrors.any(mirror => paths[0].touches(mirror.glass))
    }
    :one_bounce_too_many => expect bounces == sight.limit + 1 and miss.stop == paths[bounces].from
    :misses_the_glass => {
      expect paths[1..].any(path => path.from == miss.stop) and miss.missing_glass?.to == miss.stop
      expect not shop.mirrors.any(mirror => is_on(mirror.glass, miss.stop))
    }
  }
}

test "every reason is true of its line, anywhere on the floor" (fitting: Fitting, seed: u32) {
  sight = Sight(random_shop(fitting, seed), fitting.limit)
  what_if = WhatIf(sight)
  var rng = random.stream(seed, 1)
  for _ in 0..100 {
    place = anywhere(0.0, edit rng)
    if verdict_at(what_if, place) is :safe(some(miss)) { check_reason(sight, place, miss) }
  }
}

// Random shops seldom have a line that bounces twice past the ends of one mirror.
test "every reason is true of its line, all over a shop where lines can leave it" {
  sight = design(:cinema, 3786).sight
  what_if = WhatIf(sight)
  for x in 0..=800 by 10 {
    for y in 0..=600 by 10 {
      place = point(F64(x), F64(y))
      if verdict_at(what_if, place) is :safe(some(miss)) { check_reason(sight, place, miss) }
    }
  }
}

// A place on each stretch of a fan of rays, with the number of bounces that led there.
fn places_on_rays(shop: Shop, limit: Int, seed: u32) -> List<(Point, Int)> {
  var rng = random.stream(seed, 1), places = List<(Point, Int)>()
  for turn in -54..=54 by 3 {
    for bounces, stretch in fire_ray(shop, shop.basilisk.heading + F64(turn), limit) {
      places.push((stretch.at(0.001 + 0.998 * rng.float()), bounces))
    }
  }

  places
}

test "a place that one mirror alone keeps safe has a true reason" (fitting: Fitting, seed: u32) {
  sight = Sight(random_shop(fitting, seed), fitting.limit)
  what_if = WhatIf(sight)
  for gone in sight.shop.mirrors {
    opened = Shop { ..sight.shop, mirrors: sight.shop.mirrors.filter(mirror => mirror != gone) }
    for (place, bounces) in places_on_rays(opened, sight.limit, seed) {
      :safe(reason) = verdict_at(what_if, place) else continue
      miss = reason else panic("{rounded(place)} has no reason")
      check_reason(sight, place, miss)
      if miss.cause == :mirror_in_the_way { expect miss.line.bounces() <= bounces }
    }
  }
}

test "a place that one shelf alone keeps safe has a true reason" (fitting: Fitting, seed: u32) {
  sight = Sight(random_shop(fitting, seed), fitting.limit)
  what_if = WhatIf(sight)
  for gone in sight.shop.shelves {
    opened = Shop { ..sight.shop, shelves: sight.shop.shelves.filter(shelf => shelf != gone) }
    for (place, _) in places_on_rays(opened, sight.limit, seed) {
      :safe(reason) = verdict_at(what_if, place) else continue
      miss = reason else panic("{rounded(place)} has no reason")
      check_reason(sight, place, miss)
      expect miss.cause == :shelf_in_the_way
    }
  }
}
