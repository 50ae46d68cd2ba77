// The game's sounds, which are all short synthesized notes.
import browser
import storage
import ./course { Foot }
import ./marker { Kind }
import ./wording { Tone }

live muted = storage.slot("muted", false)
pub live is_on = not @muted.value

// A browser allows sound only after a click or a key press, so this is made at the first toss.
var audio: AudioContext? = none

pub fn toggle() { @muted.set(@is_on) }

pub fn wake() {
  if @is_on and @audio is none and window.supports("AudioContext") { @audio = AudioContext() }
}

pub fn play_landing(kind: Kind) {
  match kind {
    :beanbag => play([120.0], 0.06)
    :stone => play([620.0, 540.0], 0.04)
    :cap => play([2300.0, 1900.0, 2500.0, 2100.0], 0.03)
  }
}

// Each foot has its own note, so every route has its own tune.
pub fn play_step(foot: Foot) {
  if foot != :right { play([329.63], 0.06) }
  if foot != :left { play([392.0], 0.06) }
}

pub fn play_verdict(tone: Tone) {
  match tone {
    :plain => return
    :good => play([523.25, 659.25, 783.99], 0.09)
    :poor => play([293.66, 277.18], 0.12)
    :bad => play([233.08, 220.0, 164.81], 0.16)
  }
}

fn play(frequencies: [F64], seconds_each: F64) {
  if not @is_on { return }
  context = @audio else return
  for i, frequency in frequencies {
    start = context.current_time + F64(i) * seconds_each
    end = start + 2.5 * seconds_each
    note = OscillatorNode(context, frequency: frequency, type: :triangle)
    volume = GainNode(context)
    volume.gain.set_value_at_time(0.14, start)
    volume.gain.exponential_ramp_to_value_at_time(0.001, end)
    note.connect(volume)
    volume.connect(context.destination)
    note.start(start)
    note.stop(end)
  }
}
