// The rules, and the warning that the limit has gone up. The clock waits while either is open.
import widgets/dialog
import ./art/lessons { Example, Zigzag }
import ./game { Notice }
import ./presses
import ./words

pub view Briefing(notice: Notice) {
  live title = match notice {
    :opening => "Before the glasses come off"
    :stronger_gaze => "The gaze is getting stronger"
    :paused => "Paused"
  }

  <dialog.AlertDialog
    class="briefing"
    aria-label={@title}
    on.close={game.dismiss_notice()}
    on.keydown={if presses.take_enter(event) { game.carry_on(event.time_stamp) }}
  >
    <h2>{@title}</h2>
    <div class="lessons">
      if notice != :stronger_gaze {
        <figure>
          <Example lesson={lessons.shadows}/>
          <figcaption>
            <b>"The gaze fills its wedge, however far."</b>
            " Shelves and the backs of mirrors stop it. Bodies don’t."
          </figcaption>
        </figure>
        <figure>
          <Example lesson={lessons.angles}/>
          <figcaption>
            <b>"Blue glass bounces it."</b>
            " It leaves at the angle it came in, so mind who’s off to the side."
          </figcaption>
        </figure>
      }
      <figure class="reach">
        <Zigzag limit={game.limit}/>
        <figcaption>
          <b>"It’s deadly for up to {words.bounces(game.limit)}."</b>
          " Blindfold everyone it will reach, and nobody else."
        </figcaption>
      </figure>
    </div>
    <footer>
      if notice != :stronger_gaze {
        <button class="ghost" on.click={game.leave(event.time_stamp)}>"Leave the shop"</button>
      }
      <button
        class="primary"
        data-main-step=""
        autofocus
        on.click={game.carry_on(event.time_stamp)}
      >
        if notice == :paused { "Carry on" } else { "I’m ready" }
      </button>
    </footer>
  </dialog.AlertDialog>
}
