// The bistro's noises, which are all made on the spot.
import browser
import storage
import ./rules/cues { Cue }

const note_seconds = 0.08

live muting = storage.slot("is-muted", false)
pub live is_muted = @muting.value

// A browser allows sound only after a click or a key press, so this is made for the first noise.
var audio: AudioContext? = none

pub fn toggle() { @muting.set(not @is_muted) }

// The notes are in hertz, and are played one after another.
table tune(cue: Cue) -> List<F64> {
  :door     => [1319.0, 1047.0]
  :order    => [587.0]
  :favorite => [659.0, 784.0, 1047.0]
  :delivery => [392.0, 392.0, 523.0]
  :trouble  => [233.0, 196.0, 147.0]
  :closing  => [523.0, 659.0, 784.0, 659.0, 784.0, 1047.0]
}

pub fn play(cue: Cue) {
  context = speaker() else return
  for i, frequency in tune(cue) {
    start = context.current_time + F64(i) * note_seconds
    sound_out(
      context,
      OscillatorNode(context, frequency: frequency, type: :triangle),
      start,
      0.4,
      0.1,
    )
  }
}

// A pitch that jumps about very fast sounds like chalk on slate.
pub fn scratch(strokes: Int) {
  context = speaker() else return
  for stroke in 0..strokes {
    start = context.current_time + F64(stroke) * 0.11
    tone = OscillatorNode(context, type: :sawtooth)
    for step in 0..80 {
      tone.frequency.set_value_at_time(F64(900 + Random.below(5000)), start + F64(step) * 0.002)
    }

    sound_out(context, tone, start, 0.16, 0.04)
  }
}

fn speaker() -> AudioContext? {
  if @is_muted { return none }
  if @audio is none and window.supports("AudioContext") { @audio = AudioContext() }
  @audio
}

fn sound_out(context: AudioContext, tone: OscillatorNode, start: F64, seconds: F64, loudness: F64) {
  volume = GainNode(context)
  volume.gain.set_value_at_time(loudness, start)
  volume.gain.exponential_ramp_to_value_at_time(0.001, start + seconds)
  tone.connect(volume)
  volume.connect(context.destination)
  tone.start(start)
  tone.stop(start + seconds)
}
