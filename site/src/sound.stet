// The telephone's noises. The keys have their real touch tones.
import browser
import storage
import ./keypad { Key, Keypad, column_of, row_of }
import ./phone { Outcome }

const row_pitches = [697.0, 770.0, 852.0, 941.0]
const column_pitches = [1209.0, 1336.0, 1477.0]

// Some pitches that sound together. The times are in seconds.
data Chord { pitches: List<F64>, delay: F64 = 0.0, length: F64 }

live muting = storage.slot("restless-telephone.muted", false, shows_notice: false)
pub live is_muted = @muting.value
pub live has_save_failed = @muting.has_failed

// A browser allows sound only after a click or a key press, so this is made for the first one.
var audio: AudioContext? = none

pub fn toggle() { @muting.set(not @is_muted) }

pub fn play(key: Key, outcome: Outcome) {
  if @is_muted or not window.supports("AudioContext") { return }
  if @audio is none { @audio = AudioContext() }
  context = @audio else return
  for chord in chords_for(key, outcome) { sound_chord(context, chord) }
}

fn chords_for(key: Key, outcome: Outcome) -> List<Chord> {
  match outcome {
    :dialed | :erased | :nothing_to_erase => [touch_tone(key)]
    :refused => [Chord { pitches: [140.0, 150.0], length: 0.12 }]
    :wrong_number =>
      List.filled_by(2, i => Chord { pitches: [480.0, 620.0], delay: 0.3 * F64(i), length: 0.2 })
    :connected => List.filled_by(10, i => Chord {
      pitches: [if i % 2 == 0 { 1319.0 } else { 1568.0 }],
      delay: 0.06 * F64(i),
      length: 0.15,
    })
  }
}

// A key keeps the tone of the spot that it has on an ordinary telephone.
fn touch_tone(key: Key) -> Chord {
  home = Keypad().spot_of(key)
  Chord { pitches: [row_pitches[row_of(home)], column_pitches[column_of(home)]], length: 0.16 }
}

fn sound_chord(context: AudioContext, chord: Chord) {
  start = context.current_time + chord.delay
  end = start + chord.length
  volume = GainNode(context)
  volume.gain.set_value_at_time(0.0, start)
  volume.gain.linear_ramp_to_value_at_time(0.06, start + 0.01)
  volume.gain.set_value_at_time(0.06, end - 0.05)
  volume.gain.linear_ramp_to_value_at_time(0.0, end)
  volume.connect(context.destination)
  for pitch in chord.pitches {
    tone = OscillatorNode(context, frequency: pitch)
    tone.connect(volume)
    tone.start(start)
    tone.stop(end)
  }
}

expect touch_tone(:digit(6)).pitches == [770.0, 1477.0]
expect touch_tone(:digit(0)).pitches == [941.0, 1336.0]
expect touch_tone(:digit(1)).pitches == [697.0, 1209.0]
expect touch_tone(:digit(8)).pitches == [852.0, 1336.0]
