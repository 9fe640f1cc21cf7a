// The shop from above. The shoppers are buttons that lie over the drawing.
import icons { Icon }
import ./art/basilisk
import ./art/gaze
import ./art/people { Figure, Person, Pose, person_at }
import ./art/room { wall }
import ./rules/fittings { Fitting }
import ./rules/geometry { Point }
import ./rules/reveal { Reveal }
import ./rules/round { Fate, Round }
import ./rules/shop

const full_width = shop.width + 2.0 * wall
const full_depth = shop.depth + 2.0 * wall

// `shown` is none until the glasses come off, and until then nothing on the page tells the answer.
pub view Stage(round: Round, fitting: Fitting, shown: Reveal?, on.pick: Int) {
  live sight = round.puzzle.sight
  live shoppers = round.puzzle.shoppers

  <div class="stage">
    <svg
      viewBox="{-wall} {-wall} {full_width} {full_depth}"
      role="img"
      aria-label="The shop from above"
    >
      <room.Floor is_dark={shown is not none}/>
      if shown is some(so_far) { <gaze.Beams sight={@sight} shown={so_far}/> }
      <room.Furniture shop={@sight.shop}/>
      for index, shopper in @shoppers key index {
        if shown is some(so_far) and shopper.line is some(line) {
          <gaze.Line line={line} shown={so_far}/>
        }
      }
      <basilisk.Overhead
        basilisk={@sight.shop.basilisk}
        pair={fitting}
        is_staring={shown is not none}
      />
    </svg>
    for index, shopper in @shoppers key index {
      is_known = shown is some(so_far) and so_far.shows_fate_of(shopper, @sight.limit)
      <ShopperButton
        number={index + 1}
        person={person_at(fitting, index)}
        place={shopper.spot.point()}
        is_blindfolded={round.blindfolded[index]}
        fate={if is_known { some(round.fate(index)) } else { none }}
        on.pick={on.pick(index)}
      />
    }
  </div>
}

view ShopperButton(
  number: Int,
  person: Person,
  place: Point,
  is_blindfolded: Bool,
  fate: Fate?,
  on.pick,
) {
  <button
    class="plain shopper"
    style.left="{(place.x + wall) / full_width * 100.0}%"
    style.top="{(place.y + wall) / full_depth * 100.0}%"
    aria-label="{number}, {person.title}"
    aria-pressed={is_blindfolded}
    on.click={on.pick()}
  >
    <Figure person={person} pose={pose_of(is_blindfolded, fate == :statue)}/>
    <span class="tag">"{number}"</span>
    match fate {
      some(:saved) => <span class="outcome saved"><Icon name={icons.check}/>"Saved"</span>
      some(:statue) => <span class="outcome statue"><Icon name={icons.x}/>"Statue"</span>
      some(:wasted) => <span class="outcome wasted">"Wasted"</span>
      some(:left_alone) | none => {}
    }
  </button>
}

pub table pose_of(is_blindfolded: Bool, is_statue: Bool) -> Pose {
  _     | true  => :stone
  true  | false => :blindfolded
  false | false => :browsing
}
