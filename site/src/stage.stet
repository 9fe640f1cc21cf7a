// The shop from above. The shoppers are buttons that lie over the drawing.
import icons { Icon }
import ./art/basilisk
import ./art/fans { Fans }
import ./art/gaze
import ./art/people { Figure, Person, Pose, person_at }
import ./art/room { wall }
import ./art/svg
import ./rules/fittings { Fitting }
import ./rules/flip { Flip }
import ./rules/geometry { Point }
import ./rules/reveal { Reveal }
import ./rules/round { Fate, Round }
import ./rules/shop { Shop }
import ./rules/sight { Sight }
import ./rules/trace { lettered, nearest_mirror }
import ./rules/verdict { verdict_at }
import ./rules/what_if { WhatIf }

const full_width = shop.width + 2.0 * wall
const full_depth = shop.depth + 2.0 * wall

pub data MirrorTap { mirror: Int, pressed_at: F64 }

// `shown` is none until the glasses come off, and until then nothing on the page tells the answer.
// `examined` is a place to explain, and `on.probe` hears of presses and drags on the floor.
// `trace` is the mirrors that have been traced, or none if they can't be. Places and indexes, both
// in and out, are those of the unflipped shop.
pub view Stage(
  round: Round,
  fitting: Fitting,
  shown: Reveal?,
  flip: Flip = :unflipped,
  examined: Point? = none,
  trace: List<Int>? = none,
  on.pick: Int,
  on.tap_mirror: MirrorTap,
  on.probe: Point,
) {
  var is_dragging = false
  live sight = round.puzzle.sight
  live shoppers = round.puzzle.shoppers
  live has_statues = round.count(:statue) > 0

  <div class="stage">
    <svg
      viewBox="{-wall} {-wall} {full_width} {full_depth}"
      role="img"
      aria-label="The shop from above"
      on.pointerdown={
        @is_dragging = event.button == 0
        if @is_dragging { on.probe(flip.place(place_under(event))) }
      }
      on.pointermove={if @is_dragging { on.probe(flip.place(place_under(event))) }}
      on.pointerup={@is_dragging = false}
      on.pointercancel={@is_dragging = false}
    >
      <g class="room" transform={svg.flipped(flip)}>
        <room.Floor is_dark={shown is not none}/>
        if shown is some(so_far) {
          <g class.behind-statues={@has_statues and examined is none}>
            <gaze.Beams sight={@sight} shown={so_far}/>
          </g>
        }
        if trace is some(route) {
          <Fans shop={@sight.shop} route={route} pair={fitting}/>
        }
        <room.Furniture shop={@sight.shop}/>
        if examined is some(place) {
          <Examination sight={@sight} place={place}/>
        } else if shown is some(so_far) {
          <g class.behind-statues={@has_statues}>
            <Lines round={round} fate={:saved} shown={so_far}/>
          </g>
          <Lines round={round} fate={:statue} shown={so_far}/>
        }
        <basilisk.Overhead
          basilisk={@sight.shop.basilisk}
          pair={fitting}
          is_staring={shown is not none}
        />
      </g>
    </svg>
    if trace is some(route) {
      <MirrorTargets
        furnished={@sight.shop}
        flip={flip}
        route={route}
        on.tap={on.tap_mirror(value)}
      />
    }
    for position in 0..@shoppers.size {
      index = flip.index_at(position, @shoppers.size)
      shopper = @shoppers[index]
      is_known = shown is some(so_far) and so_far.shows_fate_of(shopper, @sight.limit)
      <ShopperButton
        number={position + 1}
        person={person_at(fitting, index)}
        place={flip.place(shopper.spot.point())}
        is_blindfolded={round.blindfolded[index]}
        fate={if is_known { some(round.fate(index)) } else { none }}
        is_faded={examined is some(place) and place != shopper.spot.point()}
        on.pick={on.pick(index)}
      />
    }
  </div>
}

fn place_under(pointer: PointerEvent) -> Point {
  scale = full_width / pointer.width
  shop.nearest_on_floor(Point { x: pointer.x * scale - wall, y: pointer.y * scale - wall })
}

fn from_left(place: Point) -> F64 { (place.x + wall) / full_width * 100.0 }
fn from_top(place: Point) -> F64 { (place.y + wall) / full_depth * 100.0 }

// The bands lie under the shoppers, and so take no taps from them. Two bands may overlap, so a tap
// goes to the nearer glass, whichever band it lands on.
view MirrorTargets(furnished: Shop, flip: Flip, route: [Int], on.tap: MirrorTap) {
  <div class="targets">
    <svg
      viewBox="{-wall} {-wall} {full_width} {full_depth}"
      role="presentation"
      on.click={
        mirror = nearest_mirror(furnished, flip.place(place_under(event)))
        on.tap(MirrorTap { mirror, pressed_at: event.time_stamp })
      }
    >
      for i, mirror in furnished.mirrors key i {
        ends = [flip.place(mirror.glass.from), flip.place(mirror.glass.to)]
        <polyline class="band" points={svg.points(ends)}/>
      }
    </svg>
    for it in lettered(furnished, flip) {
      middle = flip.place(furnished.mirrors[it.mirror].glass.middle())
      <button
        class="plain letter"
        style.left="{from_left(middle)}%"
        style.top="{from_top(middle)}%"
        aria-label="Mirror {it.letter}"
        aria-pressed={route.has(it.mirror)}
        on.click={on.tap(MirrorTap { mirror: it.mirror, pressed_at: event.time_stamp })}
      >
        {it.letter}
      </button>
    }
  </div>
}

view Lines(round: Round, fate: Fate, shown: Reveal) {
  for index, shopper in round.puzzle.shoppers key index {
    if round.fate(index) == fate and shopper.line is some(line) {
      <gaze.Line line={line} shown={shown} is_bold={fate == :statue}/>
    }
  }
}

view Examination(sight: Sight, place: Point) {
  live what_if = WhatIf(sight)

  <gaze.Evidence verdict={verdict_at(@what_if, place)}/>
  <g class="probe" transform={svg.placed(place)}><circle r="34"/><circle r="4"/></g>
}

view ShopperButton(
  number: Int,
  person: Person,
  place: Point,
  is_blindfolded: Bool,
  fate: Fate?,
  is_faded: Bool,
  on.pick,
) {
  <button
    class="plain shopper"
    class.faded={is_faded}
    style.left="{from_left(place)}%"
    style.top="{from_top(place)}%"
    aria-label="{number}, {person.title}"
    aria-pressed={is_blindfolded}
    on.click={on.pick()}
  >
    <Figure person={person} pose={pose_of(is_blindfolded, fate == :statue)}/>
    <span class="tag">"{number}"</span>
    match fate {
      some(:saved) => <Outcome fate={:saved} label="Saved"/>
      some(:statue) => <Outcome fate={:statue} label="Statue"/>
      some(:wasted) => <Outcome fate={:wasted} label="Wasted"/>
      some(:left_alone) | none => {}
    }
  </button>
}

view Outcome(fate: Fate, label: Str) {
  <span class="ring {fate.name}"></span>
  <span class="outcome {fate.name}"><Mark fate={fate}/>{label}</span>
}

pub view Mark(fate: Fate) {
  match fate {
    :saved => <Icon name={icons.check}/>
    :statue => <Icon name={icons.x}/>
    :wasted => <Icon name={icons.minus}/>
    :left_alone => {}
  }
}

pub table pose_of(is_blindfolded: Bool, is_statue: Bool) -> Pose {
  _     | true  => :stone
  true  | false => :blindfolded
  false | false => :browsing
}
