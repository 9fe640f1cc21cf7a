// How a round went, and the controls for finding out why.
import ./art/people { person_at }
import ./game
import ./rules/round { Fate, Round, flawless_points, points_per_second }
import ./rules/verdict { verdict_at }
import ./rules/what_if { WhatIf }
import ./stage { Mark }
import ./words

live has_points = game.mode is :shift(_)

pub view Review() {
  <div class="review">
    <h3 role="status">{words.headline(game.round)}</h3>
    if game.mode is :practice_try(tried) {
      <p class="standing" role="status">{words.standing(tried)}</p>
    }
    <Explanation/>
    <Ledger round={game.round}/>
  </div>
}

view Explanation() {
  live what_if = WhatIf(game.round.puzzle.sight)
  live who: Text = match game.subject {
    some(:shopper(index)) => person_at(game.fitting, index).title
    some(:floor(_)) | none => "Someone standing here"
  }

  <p class="explanation" class.asked={game.subject is not none} role="status">
    if game.examined is some(place) {
      {words.explanation(@who, verdict_at(@what_if, place), game.limit)}
    } else {
      "Surprised? Tap a shopper to see why. Drag, or use the arrow keys, to try any spot."
    }
  </p>
}

view Ledger(round: Round) {
  <dl class="ledger" class.totaled={@has_points}>
    <Tally round={round} fate={:saved} label="Saved"/>
    <Tally round={round} fate={:statue} label="Turned to stone"/>
    <Tally round={round} fate={:wasted} label="Wasted blindfolds"/>
    if @has_points {
      if round.is_flawless() {
        <Entry label="No mistakes" points={flawless_points}/>
        if round.seconds_left() is some(seconds) and seconds > 0 {
          <Entry label="Seconds to spare × {seconds}" points={seconds * points_per_second}/>
        }
      }
      <Entry label="This pair" points={round.score()}/>
    }
  </dl>
}

view Tally(round: Round, fate: Fate, label: Str) {
  live count = round.count(fate)

  if @count > 0 {
    <Entry label="{label} × {@count}" points={@count * fate.points} fate={fate}/>
  }
}

// An entry for a fate is also the key to its mark.
view Entry(label: Str, points: Int, fate: Fate? = none) {
  <div>
    <dt>
      if fate is some(marked) {
        <span class="key {marked.name}"><Mark fate={marked}/></span>
      }
      {label}
    </dt>
    if @has_points { <dd class.loss={points < 0}>{words.change(points)}</dd> }
  </div>
}

// This is the key to the colors. Once the reveal is over, it also winds the gaze back and forth.
pub view Waves() {
  <div class="waves" role="group" aria-label="Show the gaze as far as">
    for wave in 0..=game.limit {
      <button
        class="plain wave-{wave}"
        aria-pressed={game.shown?.has_begun(wave) == true}
        disabled={game.phase != :reviewing}
        on.click={game.wind_to(wave)}
      >
        {words.wave_name(wave)}
      </button>
    }
  </div>
}
