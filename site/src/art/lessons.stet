// The pictures that teach the rules.
import ../rules/geometry { Point, Segment, point, segment }
import ../rules/reveal { Reveal }
import ../rules/shop { Basilisk, Mirror, Shelf, Shop }
import ../rules/sight { Leg, Sight, SightLine }
import ./basilisk { Overhead }
import ./gaze
import ./people { Figure, Person, Pose }
import ./room { Furniture }

pub data Lesson { shop: Shop, places: List<Point> }

pub const shadows = Lesson {
  shop: Shop {
    basilisk: Basilisk { eye: point(90.0, 120.0), heading: 0.0 },
    shelves: [Shelf { spine: segment(point(240.0, 120.0), point(240.0, 210.0)) }],
  },
  places: [point(310.0, 55.0), point(340.0, 185.0)],
}

// The shopper who stands square in front of the glass is the one who's safe.
pub const angles = Lesson {
  shop: Shop {
    basilisk: Basilisk { eye: point(80.0, 155.0), heading: -80.0 },
    mirrors: [Mirror { glass: segment(point(165.0, 30.0), point(265.0, 30.0)) }],
  },
  places: [point(350.0, 160.0), point(215.0, 175.0)],
}

// This is a corner of a real shop, so it's lit and judged just as the game is.
pub view Example(lesson: Lesson) {
  live sight = Sight(lesson.shop, 1)

  <svg viewBox="0 0 400 240" aria-hidden="true">
    <gaze.Beams sight={@sight} shown={Reveal.through(1)}/>
    <Furniture shop={lesson.shop}/>
    for i, place in lesson.places key i {
      line = @sight.line_to(place)
      if line is some(found) { <gaze.Line line={found} shown={Reveal.through(1)}/> }
      <Bystander person={Person.all[i + 4]} place={place} is_exposed={line is not none}/>
    }
    <Overhead basilisk={lesson.shop.basilisk} pair={:rounds} is_staring={true}/>
  </svg>
}

// One sight line between two rows of mirrors, which gives out at the bounce after the limit.
pub view Zigzag(limit: Int) {
  live line = zigzag(limit + 2)
  live deadly = @line.legs[limit].path
  live shop = shop_around(@line)

  <svg viewBox="0 0 820 200" aria-hidden="true">
    <Furniture shop={@shop}/>
    <gaze.Line line={@line} shown={Reveal.through(limit)}/>
    <gaze.DeadEnd legs={@line.legs[limit + 1..]} stop={@deadly.to}/>
    <Overhead basilisk={@shop.basilisk} pair={:rounds} is_staring={true}/>
    <Bystander person={:ada} place={@deadly.middle()} is_exposed={true}/>
    <Bystander person={:cleo} place={@line.legs[limit + 1].path.to} is_exposed={false}/>
  </svg>
}

// The first and last legs are cut short, to leave room for those who stand at the ends.
fn zigzag(leg_count: Int) -> SightLine {
  stride = 800.0 / F64(leg_count)
  corners = List.filled_by(
    leg_count + 1,
    i => point(35.0 + stride * F64(i), if i % 2 == 0 { 172.0 } else { 28.0 }),
  )
  legs = List.filled_by(leg_count, i => {
    whole = segment(corners[i], corners[i + 1])
    from = whole.at(if i == 0 { 0.4 } else { 0.0 })
    to = whole.at(if i == leg_count - 1 { 0.6 } else { 1.0 })
    Leg { path: segment(from, to), leaves: none, meets: none }
  })

  SightLine { legs }
}

// There's a mirror at each turn, and a shelf that keeps the direct gaze off the bystanders.
fn shop_around(line: SightLine) -> Shop {
  first = line.legs[0].path
  Shop {
    basilisk: Basilisk { eye: first.from, heading: first.step().degrees() },
    mirrors: line.legs[1..].map(
      leg => Mirror.facing(90.0 * leg.path.step().y.sign(), leg.path.from, 100.0)
    ),
    shelves: [Shelf { spine: Segment.around(point(first.to.x, 125.0), 90.0, 90.0) }],
  }
}

view Bystander(person: Person, place: Point, is_exposed: Bool) {
  <svg x={place.x - 36.0} y={place.y - 36.0} width="72" height="72" overflow="visible">
    <Figure person={person} pose={if is_exposed { Pose.stone } else { Pose.browsing }}/>
  </svg>
}
