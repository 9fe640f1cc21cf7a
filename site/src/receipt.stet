// The end of a shift: a till receipt, and a picture of each shop as it was left.
import browser
import ./game
import ./rules/fittings { Fitting }
import ./rules/report
import ./rules/reveal { Reveal }
import ./rules/round { Round }
import ./saved
import ./seeds
import ./stage { Stage }
import ./welcome { PracticeButton }
import ./words

pub view Closing() {
  <div class="closing">
    <div class="till">
      <Receipt/>
      <Farewell/>
    </div>
    <div class="shops">
      for index, round in game.results key index {
        <Snapshot round={round} fitting={Fitting.all[index]}/>
      }
      <EyeTest/>
    </div>
  </div>
}

view Receipt() {
  <section class="receipt" tabindex="-1" autofocus aria-label="Receipt">
    <p>
      "Shift {game.mode.seed()}" if not game.mode.is_timed() { ", no clock" }
    </p>
    <h1>{report.rank(game.results)}</h1>
    <dl>
      <div><dt>"Shoppers saved"</dt><dd>"{report.total(game.results, :saved)}"</dd></div>
      <div><dt>"Statues"</dt><dd>"{report.total(game.results, :statue)}"</dd></div>
      <div><dt>"Blindfolds wasted"</dt><dd>"{report.total(game.results, :wasted)}"</dd></div>
      <div>
        <dt>"Flawless pairs"</dt><dd>"{game.results.count(round => round.is_flawless())}"</dd>
      </div>
      <div><dt>"Sunglasses sold"</dt><dd>"0"</dd></div>
      <div class="total"><dt>"Score"</dt><dd>{words.points(game.score)}</dd></div>
    </dl>
    if saved.best_score is some(best) and game.mode.is_timed() {
      <p class="best">"Your best: {words.points(best)}"</p>
    }
    <p>"“Jussst browsing, thanks.”"</p>
  </section>
}

view Farewell() {
  var was_copied: Bool? = none
  var message = ""

  action share() {
    skip if running

    @message = words.boast(game.results, game.mode.is_timed())
      + "\n{window.origin}/?shift={game.mode.seed()}"
    @was_copied = await Clipboard.write(@message)
  }

  <div class="farewell">
    <button
      class="primary"
      on.click={game.start(seeds.fresh(), game.mode.is_timed(), event.time_stamp)}
    >
      "Another shift"
    </button>
    <button on.click={share()}>"Challenge a friend"</button>
    <PracticeButton/>
    <p role="status">
      match @was_copied {
        some(true) => "Copied your score, with a link to these same shops."
        some(false) => "Copy this and send it:\n{@message}"
        none => {}
      }
    </p>
    <button class="ghost" on.click={game.leave(event.time_stamp)}>"Leave the shop"</button>
  </div>
}

view Snapshot(round: Round, fitting: Fitting) {
  <figure>
    <div inert><Stage round={round} fitting={fitting} shown={Reveal.through(fitting.limit)}/></div>
    <figcaption>
      {fitting.title}
      <b class.flawless={round.is_flawless()}>{words.change(round.score())}</b>
    </figcaption>
  </figure>
}

const most_bounces = Int(Fitting.goggles.limit)

view EyeTest() {
  <section class="eye-test">
    <h2>"Sight lines you spotted"</h2>
    for bounces in 0..=most_bounces {
      spotted = report.spotted(game.results, bounces)
      <p class="wave-{bounces}">
        {words.wave_name(bounces)}
        <b>"{spotted.saved} of {spotted.out_of}"</b>
        <span class="pips">
          for i in 0..spotted.out_of { <i class.lit={i < spotted.saved}></i> }
        </span>
      </p>
    }
  </section>
}
