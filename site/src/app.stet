// A game of guessing who can see a basilisk, in a shop that's full of mirrors.
import ./game
import ./keys
import ./play { Play }
import ./receipt { Closing }
import ./rules/session { Session }
import ./welcome { Welcome }

// A Session keeps its finished rounds, and no handler swaps it for another but to start a shift.
claim never uses Session.new except [game.start, game.session]

view Page() {
  <main class="dark" on.keydown={keys.press(event)}>
    match game.screen {
      :welcome => <Welcome/>
      :shop => <Play/>
      :closing => <Closing/>
    }
  </main>
}
