// The game's sounds. A fork rings a note for each branch, so an even split sounds as one note.
import browser

import ./game { News }
import ./logbook { Entry }
import ./stored

data Note { hertz: F64, delay: F64 = 0.0, seconds: F64 = 1.1, volume: F64 = 0.1 }

// The notes of a pentatonic scale, in semitones, so that any two go together.
const scale = [0, 2, 4, 7, 9, 12, 14, 16, 19, 21, 24]

// A browser allows sound only after a press, so this is made for the first note.
var audio: AudioContext? = none

fn pitch(step: Int) -> F64 { 196.0 * (F64(scale[step]) / 12.0).exp2() }

// The more water there is, the deeper it sounds.
fn pitch_of(flow: Int) -> F64 {
  pitch((11.0 - F64(flow).sqrt() * 1.1).round().to_int_clamped(0, 10))
}

fn tune(steps: [Int]) -> List<Note> {
  List.filled_by(steps.size, i => Note {
    hertz: pitch(steps[i]),
    delay: F64(i) * 0.11,
    seconds: 1.6,
  })
}

fn notes_for(news: News) -> List<Note> {
  match news {
    :forked(split, _) => [
      Note { hertz: pitch_of(split.left) },
      Note { hertz: pitch_of(split.right), delay: 0.07 },
    ]
    :choked(_) => [Note { hertz: 98.0, seconds: 0.3, volume: 0.16 }]
    :reached(_) => tune([5, 7, 8, 10])
    :ships(:sailing) => tune([0, 3])
    :ships(:stopped) => tune([3, 0])
    :ships(:gave_up) => tune([3, 2, 1, 0])
  }
}

// Rings for these entries of the logbook, unless the sound is off.
pub fn ring(entries: [Entry]) {
  if not stored.progress.value.has_sound { return }
  for entry in entries { strike(entry.news) }
}

fn strike(news: News) {
  if @audio is none and window.supports("AudioContext") { @audio = AudioContext() }
  context = @audio else return
  for note in notes_for(news) {
    start = context.current_time + note.delay
    tone = OscillatorNode(context, frequency: note.hertz, type: :triangle)
    volume = GainNode(context, gain: 0.0)
    volume.gain.set_value_at_time(0.0, start)
    volume.gain.linear_ramp_to_value_at_time(note.volume, start + 0.015)
    volume.gain.exponential_ramp_to_value_at_time(0.001, start + note.seconds)
    tone.connect(volume)
    volume.connect(context.destination)
    tone.start(start)
    tone.stop(start + note.seconds)
  }
}

expect pitch_of(100) == 196.0 and pitch_of(1) == 784.0
expect pitch_of(30) < pitch_of(10)
