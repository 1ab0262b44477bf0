// Small sounds, each made of a few tones that die away.
import browser
import storage

// Each cup rings at its own note of a pentatonic scale.
const cup_notes = [523.3, 587.3, 659.3, 784.0, 880.0, 1046.5]

live saved = storage.slot("is_muted", false)
pub live is_muted = @saved.value

// A browser allows sound only after a click or a key press, so this is made for the first tone.
var audio: AudioContext? = none

pub fn toggle() { @saved.set(not @is_muted) }

pub fn kick() { tone(85.0, 0.16, 0.4) }

pub fn landing() { tone(240.0, 0.07, 0.18) }

pub fn collision() { tone(2600.0, 0.04, 0.1) }

// A marble bounces three times on the boards.
pub fn floor() {
  for (delay, volume) in [(0.14, 0.22), (0.42, 0.1), (0.54, 0.04)] {
    tone(330.0, 0.05, volume, delay: delay)
  }
}

// A marble that's short of its loops gets only a dull knock.
pub fn cup(number: Size, is_good: Bool) {
  note = cup_notes[number % cup_notes.size]
  if not is_good { return tone(note / 2.0, 0.12, 0.2) }
  tone(note, 1.4, 0.2)
  tone(note * 2.76, 0.5, 0.06)
}

fn tone(frequency: F64, seconds: F64, volume: F64, delay: F64 = 0.0) {
  if @is_muted { return }
  if @audio is none and window.supports("AudioContext") { @audio = AudioContext() }
  context = @audio else return
  start = context.current_time + delay
  wave = OscillatorNode(context, frequency: frequency, type: :triangle)
  fade = GainNode(context)
  fade.gain.set_value_at_time(volume, start)
  fade.gain.exponential_ramp_to_value_at_time(0.001, start + seconds)
  wave.connect(fade)
  fade.connect(context.destination)
  wave.start(start)
  wave.stop(start + seconds)
}
