// Playing by keyboard. A shopper's key is the number that they wear, and a mirror's is its letter.
import widgets/shortcuts { Command }
import ./game
import ./presses
import ./rules/geometry { Point, point }
import ./rules/trace { lettered }

type Move = pick(index: Int) | trace(mirror: Int) | walk(step: Point) | pause

table Arrow | x: F64 | y: F64 {
  left      | -1.0   | 0.0
  right     | 1.0    | 0.0
  up        | 0.0    | -1.0
  down      | 0.0    | 1.0
}

// An arrow moves the spot that's being tried by 10 cm, or by 1 cm with Shift.
fn walks(arrow: Arrow) -> List<Command<Move>> {
  step = point(arrow.x, arrow.y)
  [
    Command { id: Move.walk(step * 10.0), label: "Walk {arrow.name}", keys: arrow.name },
    Command { id: Move.walk(step), label: "Edge {arrow.name}", keys: "shift+{arrow.name}" },
  ]
}

var listener = shortcuts.Listener()

live crowd = game.round.blindfolded.size

live mirrors = if game.trace is none {
  []
} else {
  lettered(game.round.puzzle.sight.shop, game.flip)
}

live commands: List<Command<Move>> = List.filled_by(@crowd, position => {
  index = game.flip.index_at(position, @crowd)
  Command { id: Move.pick(index), label: "Shopper {position + 1}", keys: "{position + 1}" }
})
  + [Command { id: Move.pause, label: "Pause", keys: "p" }]
  + @mirrors.map(it => Command {
    id: Move.trace(it.mirror),
    label: "Mirror {it.letter}",
    keys: it.letter.lower_ascii(),
  })
  + if game.phase == :reviewing { Arrow.all.flat_map(walks) } else { [] }

pub fn press(key: KeyEvent) {
  if game.screen != :shop or game.notice is not none { return }
  if presses.take_enter(key) { return game.advance(key.time_stamp) }
  move = @listener.press(key, @commands) else return

  // A held key would flicker a blindfold or a trace.
  if key.repeat and move is not :walk(_) { return }
  match move {
    :pick(index) => game.pick(index)
    :trace(mirror) => game.trace_mirror(mirror)
    :walk(step) => game.walk(step)
    :pause => game.pause()
  }
}

pub view Hints() {
  <ul class="hints" aria-label="Keys">
    <li>
      <shortcuts.KeyCaps keys="1"/>
      " to "
      <shortcuts.KeyCaps keys="{@crowd}"/>
      " give or take back"
    </li>
    if @mirrors.last() is some(last) {
      <li>
        <shortcuts.KeyCaps keys="a"/>
        " to "
        <shortcuts.KeyCaps keys={last.letter.lower_ascii()}/>
        " trace a mirror"
      </li>
    }
    <li><shortcuts.KeyCaps keys="enter"/>" glasses off"</li>
    <li><shortcuts.KeyCaps keys="p"/>" pause"</li>
  </ul>
}
