// The page's sounds, which are all made from plain tones.
import browser

pub var is_on = true

// A browser allows sound only after a click or a key press, so this is made for the first note.
var audio: AudioContext? = none

// A note slides to its pitch from `bend` times that, and fades away over `seconds`.
data Note {
  pitch: F64,
  seconds: F64,
  volume: F64 = 0.1,
  bend: F64 = 1.0,
  delay: F64 = 0.0,
  wave: OscillatorType = :sine,
}

// Any notes from this scale sound well together.
const pentatonic = [0, 2, 4, 7, 9]

fn pitch_of(step: Int) -> F64 {
  130.81 * (F64(step / 5 * 12 + pentatonic[step % 5]) / 12.0).exp2()
}

pub fn toggle() {
  @is_on = not @is_on

  // This cuts off any notes that are still ringing.
  if @audio.take() is some(context) { close(context) }
}

action close(context: AudioContext) {
  overlap if running

  await context.close()
}

pub fn creak(links: Int) {
  play(Note { pitch: pitch_of(5 + links / 20), seconds: 0.12, volume: 0.05, bend: 0.9 })
}

// A longer piece twangs lower.
pub fn twang(links: Int) {
  pitch = pitch_of(max(11 - links / 20, 0))
  play(Note { pitch, seconds: 1.3, volume: 0.2, bend: 0.45, wave: :triangle })
  play(Note { pitch: pitch + 9.0, seconds: 1.1, volume: 0.12, bend: 0.45, wave: :triangle })
  play(Note { pitch: 4.0 * pitch, seconds: 0.9, volume: 0.04, delay: 0.4 })
}

pub fn reel() {
  for i in 0..7 {
    play(Note { pitch: pitch_of(14 - i), seconds: 0.14, volume: 0.06, delay: 0.1 * F64(i) })
  }
}

pub fn school_bell() {
  for strike in 0..4 {
    for overtone in [1.0, 2.0, 2.76] {
      play(Note {
        pitch: 784.0 * overtone,
        seconds: 2.0 / overtone,
        volume: 0.07 / overtone,
        delay: 0.28 * F64(strike),
      })
    }
  }
}

pub fn sunrise() {
  for i, step in [0, 3, 5, 7, 8, 10, 11, 12, 13, 15] {
    play(Note {
      pitch: pitch_of(step),
      seconds: 6.0,
      volume: 0.06,
      delay: 0.16 * F64(i),
      wave: :triangle,
    })
  }
}

fn play(note: Note) {
  if not @is_on { return }
  if @audio is none and window.supports("AudioContext") { @audio = AudioContext() }
  context = @audio else return
  start = context.current_time + note.delay
  tone = OscillatorNode(context, type: note.wave)
  tone.frequency.set_value_at_time(note.pitch * note.bend, start)
  tone.frequency.exponential_ramp_to_value_at_time(note.pitch, start + 0.09)
  volume = GainNode(context, gain: 0.0)
  volume.gain.set_value_at_time(0.0, start)
  volume.gain.linear_ramp_to_value_at_time(note.volume, start + 0.008)
  volume.gain.exponential_ramp_to_value_at_time(0.0005, start + note.seconds)
  tone.connect(volume)
  volume.connect(context.destination)
  tone.start(start)
  tone.stop(start + note.seconds)
}
