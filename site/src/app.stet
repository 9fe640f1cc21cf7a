// A game of guessing who can see a basilisk, in a shop that's full of mirrors.
import ./game
import ./keys
import ./play { Play }
import ./presses
import ./receipt { Closing }
import ./rules/extra_round { ExtraRound }
import ./rules/practice { Practice }
import ./rules/practice_list { PracticeList }
import ./rules/practice_try { PracticeTry }
import ./rules/session { Session }
import ./welcome { Welcome }

// A Session keeps its finished rounds, and no handler swaps it for another but to start a shift,
// a try or an extra round.
claim never uses Session.new except [game.start, game.session]
claim never uses Session.practicing except [game.deal_front_shop]
claim never uses Session.extra except [game.deal_extra_round]
claim never uses Practice.new except [PracticeTry.new, ExtraRound.after]

// No handler goes round the rule that an extra round isn't counted as a try.
claim never uses PracticeList.count_try except [PracticeTry.count_on]

view Page() {
  <presses.WatchedMain class="dark" on.keydown={keys.press(event)}>
    match game.screen {
      :welcome => <Welcome/>
      :shop => <Play/>
      :closing => <Closing/>
    }
  </presses.WatchedMain>
}
