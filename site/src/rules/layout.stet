// Designs a puzzle for a fitting. It looks for shoppers who'd be easy to misjudge: some at the end
// of every length of sight line, and some whom the gaze only just misses.
import random { Rng }
import ./decoy { Decoy, decoy_at }
import ./fittings { Fitting }
import ./floor_plan { anywhere, basilisk_room, furnish }
import ./geometry { Point }
import ./light { Beam, beams }
import ./puzzle { Puzzle, Shopper }
import ./shop { Shop, Spot, shelf_thickness }
import ./sight { Sight }
import ./steadiness { tiny_shift }
import ./what_if { WhatIf }

const elbow_room = 36.0
const gap_between_shoppers = 88.0
const places_to_try = 220

// About one attempt in 36 succeeds for the hardest fitting. At that rate, the chance that any of
// the 2^32 shifts needs this many is under one in 10^14.
const most_attempts = 2000

// The same seed always gives the same puzzle, however slow the device is.
pub fn design(fitting: Fitting, seed: u32) -> Puzzle {
  claim terminates
  claim never uses Clock
  claim suits(result, fitting)

  search(fitting, seed, most_attempts) else panic("no layout suits shift {seed}, {fitting.name}")
}

pub spec fn suits(puzzle: Puzzle, fitting: Fitting) -> Bool {
  puzzle.sight.limit == fitting.limit and puzzle.shoppers.size == fitting.shoppers
}

fn search(fitting: Fitting, seed: u32, attempts: Int) -> Puzzle? {
  claim if result is some(puzzle) { suits(puzzle, fitting) }

  var rng = random.stream(seed, Int(fitting))
  for _ in 0..attempts {
    if attempt(fitting, edit rng) is some(puzzle) { return puzzle }
  }

  none
}

type Role = exposed(bounces: Int) | safe(Decoy?)
data Candidate { shopper: Shopper, role: Role }

fn attempt(fitting: Fitting, edit rng: Rng) -> Puzzle? {
  claim if result is some(puzzle) { suits(puzzle, fitting) }

  sight = Sight(try furnish(fitting, edit rng), fitting.limit)
  candidates = find_candidates(sight, edit rng)
  exposed = rng.between(fitting.shoppers.ceil_div(3), (fitting.shoppers * 2 + 1) / 3)
  crowd = try cast(wanted_roles(fitting, exposed, edit rng), candidates)
  if not needs_the_mirrors(crowd, fitting.limit) { return none }

  // The spares vary, so that the pile doesn't give the answer away, and never cover everyone.
  spares = rng.below(min(3, fitting.shoppers - exposed))
  left_to_right = crowd.map(shopper => shopper.spot).sorted_by(spot => spot.x)
  Puzzle.checked(sight, left_to_right, u8(spares))
}

fn needs_the_mirrors(crowd: [Shopper], limit: Int) -> Bool {
  bounces = crowd.filter_map(shopper => shopper.line?.bounces())
  bounces.has(limit) and bounces.count(it => it == 0) * 2 <= bounces.size
}

fn wanted_roles(fitting: Fitting, exposed: Int, edit rng: Rng) -> List<Role> {
  require exposed <= fitting.shoppers
  claim result.size == fitting.shoppers

  var roles: List<Role> = [:exposed(fitting.limit)]
  while roles.size < exposed {
    // Direct lines are the easy ones, so one is enough.
    fewest = if roles.has(:exposed(0)) { 1 } else { 0 }
    roles.push(:exposed(rng.between(fewest, fitting.limit)))
  }

  while roles.size < fitting.shoppers { roles.push(:safe(rng.choice(Decoy.all))) }

  roles
}

// If nobody suits a role exactly, anyone with the same answer will do.
fn cast(roles: [Role], candidates: [Candidate]) -> List<Shopper>? {
  claim if result is some(crowd) { crowd.size == roles.size }

  var crowd = List<Shopper>()
  for role in roles {
    free = candidates.filter(it => crowd.all(other => are_apart(it.shopper, other)))
    stand_in = try free.first_where(it => it.shopper.is_exposed() == (role is :exposed(_)))
    crowd.push((free.first_where(it => it.role == role) else stand_in).shopper)
  }

  crowd
}

// Nobody stands on another's sight line, so the player needn't wonder whether people block it.
fn are_apart(a: Shopper, b: Shopper) -> Bool {
  a.spot.point().distance_to(b.spot.point()) > gap_between_shoppers
    and not is_in_line(a, b)
    and not is_in_line(b, a)
}

fn is_in_line(bystander: Shopper, target: Shopper) -> Bool {
  line = target.line else return false
  line.legs.any(leg => leg.path.distance_to(bystander.spot.point()) < elbow_room)
}

fn find_candidates(sight: Sight, edit rng: Rng) -> List<Candidate> {
  (light, what_if) = (beams(sight.shop, sight.limit), WhatIf(sight))
  var candidates = List<Candidate>()
  for _ in 0..places_to_try {
    spot = random_spot(edit rng)
    if not has_elbow_room(sight.shop, spot.point()) or not is_clear_cut(light, spot.point()) {
      continue
    }

    shopper = Shopper { spot, line: sight.line_to(spot.point()) }
    if crosses_basilisk(shopper, sight.shop) { continue }
    candidates.push(Candidate { role: role_of(shopper, what_if), shopper })
  }

  candidates
}

fn random_spot(edit rng: Rng) -> Spot {
  place = anywhere(elbow_room + 8.0, edit rng)
  Spot { x: u16(place.x.to_int_clamped()), y: u16(place.y.to_int_clamped()) }
}

fn role_of(shopper: Shopper, what_if: WhatIf) -> Role {
  match shopper.line {
    some(line) => :exposed(line.bounces())
    none => :safe(decoy_at(what_if, shopper.spot.point()))
  }
}

fn has_elbow_room(shop: Shop, place: Point) -> Bool {
  place.distance_to(shop.basilisk.eye) > basilisk_room + elbow_room
    and shop.mirrors.all(mirror => mirror.glass.distance_to(place) > elbow_room + 10.0)
    and shop.shelves.all(
      shelf => shelf.spine.distance_to(place) > elbow_room + shelf_thickness / 2.0
    )
}

fn crosses_basilisk(shopper: Shopper, shop: Shop) -> Bool {
  line = shopper.line else return false
  line.legs[1..].any(leg => leg.path.distance_to(shop.basilisk.eye) < basilisk_room)
}

// A head is either wholly inside one beam, or clear of them all. This only spares the puzzle's own
// check from places that it would turn down, and no rule rests on it.
fn is_clear_cut(light: [Beam], place: Point) -> Bool {
  head = F64(tiny_shift) + 2.0
  light.any(beam => beam.covers(place) and not beam.has_edge_near(place, head))
    or light.all(beam => not beam.has_edge_near(place, head))
}
