// The screen for a fitting: the shop, and beside it the basilisk, the rule and the blindfolds.
import icons { Icon }
import ./art/basilisk { Portrait }
import ./art/sunglasses { Sunglasses }
import ./briefing { Briefing }
import ./game
import ./keys
import ./review { Review, Waves }
import ./rules/fittings { Fitting }
import ./saved
import ./soundtrack { Soundtrack }
import ./stage { Stage }
import ./words

live round = game.round
live fitting = game.fitting

live share_of_time_left = match @round.time_left {
  some(left) => F64(left.ms()) / F64(@fitting.seconds) / 1000.0
  none => 1.0
}

pub live next_step: Text = match game.phase {
  :marking => "Glasses off!"
  :revealing => "Skip ahead"
  :reviewing if game.mode is not :shift(_) => if saved.to_practice.is_empty() {
    "All done"
  } else {
    "Next shop"
  }
  :reviewing => if game.mode.next_fitting() is none { "Close up" } else { "Next pair" }
}

pub view Play() {
  <div class="play">
    <header>
      <h1>"Who Can See the Basilisk"</h1>
      if game.mode is not :shift(_) {
        <p class="practicing">"Practice"</p>
      } else {
        <Progress/>
        <p class="score">"Score " <b>{words.points(game.score)}</b></p>
      }
      <div class="tools">
        <Soundtrack/>
        <button class="ghost icon" aria-label="Pause and see the rules" on.click={game.pause()}>
          <Icon name={icons.pause}/>
        </button>
      </div>
    </header>
    <Brief/>
    <div class="shop" class.in-review={game.phase == :reviewing}><Shop/></div>
    // With the key, each round and each review starts with its details scrolled to the top.
    <section class="details" key={@round.is_over}>
      if game.phase == :marking {
        if game.trace is some(route) { <Tracing route={route}/> }
        <Pile/>
        <keys.Hints/>
      } else {
        <Waves/>
      }
      if game.phase == :reviewing { <Review/> }
    </section>
    <div class="steps">
      <button
        class="primary advance"
        data-main-step=""
        autofocus={game.notice is none}
        on.click={game.advance(event.time_stamp)}
      >
        {@next_step}
      </button>
      if game.has_extra_round {
        <button on.click={game.deal_extra_round(event.time_stamp)}>"One more bounce"</button>
      }
    </div>
  </div>
  if game.notice is some(notice) { <Briefing notice={notice}/> }
}

// The shutter is down during a pause, so that it can't be used to study the mirrors.
view Shop() {
  if game.notice is not none and game.phase == :marking {
    <div class="shutter"></div>
  } else {
    <Stage
      round={@round}
      fitting={@fitting}
      flip={game.flip}
      shown={game.shown}
      examined={game.examined}
      trace={game.trace}
      on.pick={game.pick(value)}
      on.tap_mirror={game.tap_mirror(value.mirror, value.pressed_at)}
      on.probe={game.examine(:floor(value))}
    />
  }
}

view Progress() {
  <ol class="progress" aria-label="Fittings">
    for index, pair in Fitting.all key index {
      state = match game.results.get(index) {
        some(played) => if played.is_flawless() { Standing.flawless } else { Standing.flawed }
        none => if pair == @fitting { Standing.current } else { Standing.waiting }
      }
      <li class="pair-{state.name}" aria-label="{pair.title}: {state.name}">
        <svg viewBox="-75 -36 150 72" aria-hidden="true"><Sunglasses pair={pair}/></svg>
      </li>
    }
  </ol>
}

type Standing = flawless | flawed | current | waiting

view Brief() {
  <section class="brief">
    <div class="face">
      <Portrait pair={@fitting} slip={1.0 - @share_of_time_left} is_staring={@round.is_over}/>
    </div>
    <hgroup>
      <p class="eyebrow">
        if game.mode is :shift(_) {
          "Pair {Int(@fitting) + 1} of {Fitting.all.size}"
        } else {
          "Shift {game.mode.seed()}, pair {Int(@fitting) + 1}"
          if game.mode is :extra_round(_) { ", " <span class="unbroken">"one more bounce"</span> }
        }
      </p>
      <h2>{@fitting.title}</h2>
      <p class="limit">
        "Deadly for up to " <b>{words.bounces(game.limit)}</b>
      </p>
    </hgroup>
    if @round.seconds_left() is some(seconds) {
      <div
        class="clock"
        class.urgent={seconds <= 5}
        class.stopped={game.phase != :marking}
        role="timer"
      >
        <div class="fuse"><div style.width="{@share_of_time_left * 100.0}%"></div></div>
        <b>"{seconds} s"</b>
      </div>
    }
  </section>
}

view Tracing(route: [Int]) {
  <div class="tracing">
    <p role="status" class.unlit={game.is_unlit}>
      if game.is_unlit {
        "No light from there reaches this glass."
      } else if route.is_empty() {
        {words.offer_to_trace(game.mode)}
      } else {
        {words.next_in_trace(route.size, game.limit)}
      }
    </p>
    <p class="caveat">
      "A fan ignores shelves and other mirrors. Spotting what’s in the way is still your job."
    </p>
  </div>
}

view Pile() {
  live left = @round.blindfolds_left()

  <div class="pile" class.short={game.is_short}>
    <h3>"{@left.with_noun("blindfold", "blindfolds")} left"</h3>
    <div class="folds">
      for i in 0..@round.puzzle.blindfolds {
        <svg class.given={i >= @left} viewBox="-21 -12 54 24" aria-hidden="true">
          <path d="M-19 -6Q0 -9 19 -6V5Q0 3 -19 5zM18 -1l12 -9l1 8l-9 1l9 5l-5 6z"/>
        </svg>
      }
    </div>
    <p role="status">
      if game.is_short {
        "The pile is empty. Tap someone who has a blindfold to take it back."
      } else {
        "Tap everyone who could meet its gaze. There are always enough, and there may be spares."
      }
    </p>
  </div>
}
