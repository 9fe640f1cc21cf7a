// The mute button. While it's drawn, the clock and the reveal make their sounds.
import icons { Icon }
import ./game
import ./sound

live round = game.round
live seconds_left = @round.seconds_left()
live newest_wave = game.shown?.newest_wave()
live statues_shown = game.shown?.statues_in(@round) else 0

pub view Soundtrack() {
  task count_down {
    restart on @seconds_left

    if @seconds_left is some(1..=5) { sound.play(:tick) }
  }

  task ring_for_each_wave {
    restart on @newest_wave

    if @newest_wave is some(bounces) { sound.play(:wave(bounces)) }
  }

  task thud_for_each_statue {
    restart on @statues_shown

    if @statues_shown > 0 and game.phase == :revealing { sound.play(:statue) }
  }

  task celebrate {
    run while game.phase == :reviewing

    if @round.is_flawless() { sound.play(:fanfare) }
  }

  <button
    class="ghost icon"
    aria-label={if sound.is_muted { "Turn sound on" } else { "Turn sound off" }}
    on.click={sound.toggle_muting()}
  >
    <Icon name={if sound.is_muted { icons.volume_x } else { icons.volume_2 }}/>
  </button>
}
