// A game of guessing who can see a basilisk, in a shop that's full of mirrors.
import ./game
import ./keys
import ./play { Play }
import ./receipt { Closing }
import ./welcome { Welcome }

view Page() {
  <main class="dark" on.keydown={keys.press(event)}>
    match game.screen {
      :welcome => <Welcome/>
      :shop => <Play/>
      :closing => <Closing/>
    }
  </main>
}
