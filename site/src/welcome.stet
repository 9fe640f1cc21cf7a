// The first screen, where a round plays itself beside the ways to start.
import ./art/basilisk { Portrait }
import ./frames { Frames }
import ./game
import ./presses
import ./rules/fittings { Fitting }
import ./rules/layout
import ./rules/reveal { Reveal }
import ./rules/round { Round }
import ./saved
import ./seeds
import ./stage { Stage }

var is_timed = true

fn open_shop(pressed_at: F64) {
  game.start(seeds.linked() else seeds.fresh(), @is_timed, pressed_at)
}

pub view Welcome() {
  <div
    class="welcome"
    tabindex="-1"
    on.keydown={if presses.take_enter(event) { open_shop(event.time_stamp) }}
  >
    <div class="pitch">
      <div class="mascot"><Portrait pair={:hearts} slip={0.0} is_staring={false}/></div>
      <h1>"Who Can See the " <em>"Basilisk"</em></h1>
      <p class="story">
        "A basilisk is shopping for sunglasses, and it’s about to take a pair off. "
        "You have seconds to blindfold everyone who could meet its gaze, "
        "directly or in the mirrors."
      </p>
    </div>
    <div class="choices">
      if seeds.linked() is some(seed) {
        <p class="invitation">
          "This link is for shift {seed}, which has the same eight shops for everyone."
        </p>
      } else if seeds.is_link_damaged() {
        <p class="invitation">
          "This link's shift number can't be read, so you'll get a random shift."
        </p>
      }
      <div class="row">
        <button class="primary" data-main-step="" autofocus on.click={open_shop(event.time_stamp)}>
          "Open the shop"
        </button>
        <button on.click={game.start(seeds.today(), @is_timed, event.time_stamp)}>
          "Today’s shift"
        </button>
        <PracticeButton/>
      </div>
      <label>
        <input type="checkbox" role="switch" checked={edit @is_timed}/>"Against the clock"
      </label>
    </div>
    <Demo/>
  </div>
}

pub view PracticeButton() {
  if not saved.to_practice.is_empty() {
    <button class="practice" on.click={game.practice(event.time_stamp)}>
      "Practice ({saved.to_practice.size})"
    </button>
  }
}

// These were picked for their looks.
const demo_seeds: List<u32> = [1, 9, 4, 7]
const demo_fitting = Fitting.stars

view Demo() {
  var round = Round(layout.design(demo_fitting, demo_seeds[0]), none)
  var shown: Reveal? = none

  // The first shopper who's exposed is overlooked, to show what happens.
  fn hand_out_blindfolds() {
    var exposed = 0
    for index, shopper in copy @round.puzzle.shoppers {
      if not shopper.is_exposed() { continue }
      exposed += 1
      if exposed > 1 {
        @round.toggle(index) catch _ { panic("there are always enough") }
      }

      await sleep(300ms)
    }
  }

  fn unfold() {
    var so_far = Reveal.start(), frames = Frames()
    while not so_far.has_finished(demo_fitting.limit) {
      elapsed = await frames.next()
      so_far.advance(elapsed, demo_fitting.limit)
      @shown = so_far
    }
  }

  task perform {
    if Window.matches_media("(prefers-reduced-motion: reduce)") {
      @shown = Reveal.through(demo_fitting.limit)
      return
    }

    var turn = 0
    loop {
      await hand_out_blindfolds()
      await unfold()
      await sleep(5s)
      turn = (turn + 1) % demo_seeds.size
      @shown = none
      @round = Round(layout.design(demo_fitting, demo_seeds[turn]), none)
    }
  }

  <div class="demo" inert>
    <Stage round={@round} fitting={demo_fitting} shown={@shown}/>
  </div>
}
