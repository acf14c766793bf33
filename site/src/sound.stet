// A few soft notes, like a thumb piano's, made in the browser.
import browser
import storage

pub type Cue = dried | split | refused | undone | won

live setting = storage.slot("sound", true)
pub live is_on = @setting.value

// A browser allows sound only after a click or a key press, so this is made for the first note.
var audio: AudioContext? = none

pub fn toggle() { @setting.set(not @is_on) }

// The notes of each cue, in semitones above middle C.
fn tune_of(cue: Cue) -> List<Int> {
  match cue {
    :dried => [9, 4]
    :split => [9, 4, 12]
    :refused => [-8, -9]
    :undone => [4]
    :won => [0, 4, 7, 9, 12, 16, 19]
  }
}

pub fn play(cue: Cue) {
  if not @is_on or not window.supports("AudioContext") { return }
  if @audio is none { @audio = AudioContext() }
  context = @audio else return
  for beat, note in tune_of(cue) {
    pluck(context, note, context.current_time + F64(beat) * 0.11)
  }
}

fn pluck(context: AudioContext, note: Int, start: F64) {
  tone = OscillatorNode(context, frequency: 261.63 * (F64(note) / 12.0).exp2(), type: :triangle)
  volume = GainNode(context, gain: 0.0)
  volume.gain.set_value_at_time(0.0, start)
  volume.gain.linear_ramp_to_value_at_time(0.12, start + 0.008)
  volume.gain.exponential_ramp_to_value_at_time(0.001, start + 0.7)
  tone.connect(volume)
  volume.connect(context.destination)
  tone.start(start)
  tone.stop(start + 0.7)
}
