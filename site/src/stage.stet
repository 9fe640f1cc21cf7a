// The shop from above. The shoppers are buttons that lie over the drawing.
import ./art/basilisk
import ./art/people { Figure, Pose, person_at }
import ./art/room { wall }
import ./rules/fittings { Fitting }
import ./rules/round { Round }
import ./rules/shop

const full_width = shop.width + 2.0 * wall
const full_depth = shop.depth + 2.0 * wall

pub view Stage(round: Round, fitting: Fitting, on.pick: Int) {
  live sight = round.puzzle.sight

  <div class="stage">
    <svg
      viewBox="{-wall} {-wall} {full_width} {full_depth}"
      role="img"
      aria-label="The shop from above"
    >
      <room.Floor is_dark={false}/>
      <room.Furniture shop={@sight.shop}/>
      <basilisk.Overhead basilisk={@sight.shop.basilisk} pair={fitting} is_staring={false}/>
    </svg>
    for index, shopper in round.puzzle.shoppers key index {
      person = person_at(fitting, index)
      <button
        class="plain shopper"
        style.left="{(shopper.spot.point().x + wall) / full_width * 100.0}%"
        style.top="{(shopper.spot.point().y + wall) / full_depth * 100.0}%"
        aria-label="{index + 1}, {person.title}"
        aria-pressed={round.blindfolded[index]}
        on.click={on.pick(index)}
      >
        <Figure
          person={person}
          pose={if round.blindfolded[index] { Pose.blindfolded } else { Pose.browsing }}
        />
        <span class="tag">"{index + 1}"</span>
      </button>
    }
  </div>
}
