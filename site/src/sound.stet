// The game's sounds, each of which is a few synthesized notes.
import browser
import storage

pub type Cue = door_bell | tie | untie | refusal | tick | wave(bounces: Int) | statue | fanfare

// A note is in semitones above the A at 440 Hz, and each rings for this many seconds.
data Tune { notes: List<Int>, seconds: F64 }

fn tune_for(cue: Cue) -> Tune {
  match cue {
    :door_bell => Tune { notes: [19, 15], seconds: 1.0 }
    :tie => Tune { notes: [3, 10], seconds: 0.15 }
    :untie => Tune { notes: [10, 3], seconds: 0.15 }
    :refusal => Tune { notes: [-14, -14], seconds: 0.12 }
    :tick => Tune { notes: [17], seconds: 0.06 }
    :wave(bounces) => Tune { notes: [5 * bounces - 2], seconds: 1.3 }
    :statue => Tune { notes: [-16, -22], seconds: 0.4 }
    :fanfare => Tune { notes: [3, 7, 10, 15], seconds: 0.7 }
  }
}

live saved_muting = storage.slot("is-muted", false)
pub live is_muted = @saved_muting.value

// A browser allows sound only after a click or a key press, so this is made for the first note.
var audio: AudioContext? = none

pub fn toggle_muting() {
  @saved_muting.set(not @is_muted)
  play(:tie)
}

pub fn play(cue: Cue) {
  if @is_muted { return }
  if @audio is none and window.supports("AudioContext") { @audio = AudioContext() }
  context = @audio else return
  tune = tune_for(cue)
  for i, note in tune.notes {
    ring(context, note, context.current_time + 0.08 * F64(i), tune.seconds)
  }
}

fn ring(context: AudioContext, note: Int, start: F64, seconds: F64) {
  tone = OscillatorNode(context, frequency: 440.0 * (F64(note) / 12.0).exp2(), type: :triangle)
  volume = GainNode(context)
  volume.gain.set_value_at_time(0.12, start)
  volume.gain.exponential_ramp_to_value_at_time(0.001, start + seconds)
  tone.connect(volume)
  volume.connect(context.destination)
  tone.start(start)
  tone.stop(start + seconds)
}
