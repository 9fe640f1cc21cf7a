// Playing by keyboard. A shopper's key is the number that they wear.
import widgets/shortcuts { Command }
import ./game

type Move = pick(index: Int) | advance | pause

var listener = shortcuts.Listener()

live commands: List<Command<Move>> = List.filled_by(game.shift.round.blindfolded.size, index => {
  Command { id: Move.pick(index), label: "Shopper {index + 1}", keys: "{index + 1}" }
})
  + [
    Command { id: Move.advance, label: "Next step", keys: "enter" },
    Command { id: Move.pause, label: "Pause", keys: "p" },
  ]

pub fn press(key: KeyEvent) {
  if game.screen != :shop or game.notice is not none { return }
  move = @listener.press(key, @commands) else return

  // A held key would flicker a blindfold, or race through the shift.
  if key.repeat { return }
  match move {
    :pick(index) => game.pick(index)
    :advance => game.advance()
    :pause => game.pause()
  }
}

// This is for buttons that Enter should press, in place of taking the next step.
pub fn keep_enter(key: KeyEvent) {
  if key.key == "Enter" { key.stop_propagation() }
}

pub view Hints() {
  <ul class="hints" aria-label="Keys">
    <li>
      <shortcuts.KeyCaps keys="1"/>
      " to "
      <shortcuts.KeyCaps keys="{game.shift.round.blindfolded.size}"/>
      " give or take back"
    </li>
    <li><shortcuts.KeyCaps keys="enter"/>" glasses off"</li>
    <li><shortcuts.KeyCaps keys="p"/>" pause"</li>
  </ul>
}
