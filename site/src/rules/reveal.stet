// How much of the gaze has unfolded. It spreads in waves, with one wave for each bounce.
import ./geometry { Point, Segment, segment }
import ./light { Beam }
import ./puzzle { Shopper }
import ./round { Round }
import ./sight { SightLine }

// At 0.5 the direct gaze is on its way, and at 2.0 the first bounce has gone as far as it will.
pub data Reveal { waves: F64 }

const wave_ms = 1300.0

// Starting below zero leaves time for the lights to dim and the glasses to lift.
pub fn Reveal.start() -> Reveal { Reveal { waves: -0.5 } }

pub fn Reveal.advance(edit self, elapsed: Duration, limit: u8) {
  claim not @has_begun(Int(limit) + 1)

  @waves += F64(elapsed.ms()) / wave_ms
  if @has_finished(limit) { self = Reveal.through(limit) }
}

pub fn Reveal.through(bounces: Int) -> Reveal { Reveal { waves: F64(bounces) + 1.0 } }

pub fn Reveal.has_begun(self, bounces: Int) -> Bool { @waves > F64(bounces) }

pub fn Reveal.has_finished(self, bounces: Int) -> Bool { @waves >= F64(bounces) + 1.0 }

pub fn Reveal.newest_wave(self) -> Int? { (@waves.ceil() - 1.0).to_int(low: 0) }

// No straight line is longer than the shop's diagonal.
const longest_line = 1000.0

// A wave gathers speed, so that the short lines take long enough to follow.
fn Reveal.reach(self, bounces: Int) -> F64 {
  share = (@waves - F64(bounces)).clamp(0.0, 1.0)
  longest_line * share * (1.0 + share) / 2.0
}

fn Reveal.lit_part(self, path: Segment, bounces: Int) -> Segment {
  reach = @reach(bounces)
  if reach >= path.length() { path } else { segment(path.from, path.at(reach / path.length())) }
}

// The legs of a line so far, of which the last may be unfinished.
pub fn Reveal.legs(self, line: SightLine) -> List<Segment> {
  var paths = List<Segment>()
  for bounces, leg in line.legs {
    if @has_begun(bounces) { paths.push(@lit_part(leg.path, bounces)) }
  }

  paths
}

// The outline of a beam so far. Its front is a curve, which is drawn in steps of 25 cm at most.
pub fn Reveal.outline(self, beam: Beam) -> List<Point> {
  if @has_finished(beam.bounces) { return beam.corners }
  var corners: List<Point> = beam.corners[..2]
  for i in 3..beam.corners.size {
    edge = segment(beam.corners[i - 1], beam.corners[i])
    steps = (edge.length() / 25.0).to_int_clamped() + 1
    for step in 0..=steps {
      corners.push(@lit_part(beam.ray_to(edge.at(F64(step) / F64(steps))), beam.bounces).to)
    }
  }

  corners
}

// An exposed shopper's fate shows when their line arrives. Nobody's known to be safe until the end.
pub fn Reveal.shows_fate_of(self, shopper: Shopper, limit: Int) -> Bool {
  line = shopper.line else return @has_finished(limit)
  @reach(line.bounces()) >= line.legs[line.bounces()].path.length()
}

pub fn Reveal.statues_in(self, round: Round) -> Int {
  var count = 0
  for index, shopper in round.puzzle.shoppers {
    if round.fate(index) == :statue and @shows_fate_of(shopper, round.puzzle.sight.limit) {
      count += 1
    }
  }

  count
}
