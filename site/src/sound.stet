// The game's sounds, which are all made from plain tones.
import browser
import storage
import ./rules/ball { Bump }

// These are the notes of a major chord, in hertz.
const chord = [523.25, 659.25, 783.99, 1046.5]

live muted = storage.slot("muted", false)
pub live is_muted = @muted.value

// A browser allows sound only after a click or a key press, so this is made for the first tone.
var audio: AudioContext? = none

pub fn toggle() { @muted.set(not @is_muted) }

pub fn kick(power: Int) {
  tone(150.0, loudness: 0.1 + F64(power) / 400.0, seconds: 0.12)
}

pub fn bounce(bump: Bump) {
  loudness = 0.01 + bump.speed / 4000.0
  match bump.target {
    :mirror(_, blow) if not blow.is_on_pivot() =>
      tone(1760.0, loudness: loudness / 2.0, seconds: 0.18)
    :mirror(_, _) => tone(330.0, loudness: loudness, seconds: 0.06)
    else => tone(200.0, loudness: loudness, seconds: 0.09)
  }
}

pub fn click() { tone(2900.0, loudness: 0.08, seconds: 0.025) }

// Each beam that's on the tower raises the note.
pub fn chime(beams: Int) {
  tone(chord[(beams - 1).floor_mod(chord.size)], loudness: 0.14, seconds: 0.7)
}

pub fn fanfare() {
  for i, note in chord {
    tone(note, loudness: 0.14, seconds: 1.1, delay: 0.11 * F64(i))
  }
}

// A phone suspends the page's sound for a call, or when another app is opened.
action wake(context: AudioContext) {
  restart if running

  // The game plays just as well in silence, so a refusal isn't worth a notice.
  await context.resume() catch _ { return }
}

fn tone(hertz: F64, loudness: F64, seconds: F64, delay: F64 = 0.0) {
  if @is_muted { return }
  if @audio is none and window.supports("AudioContext") { @audio = AudioContext() }
  context = @audio else return
  if context.state != :running { wake(context) }
  start = context.current_time + delay
  wave = OscillatorNode(context, frequency: hertz, type: :triangle)
  volume = GainNode(context)
  volume.gain.set_value_at_time(loudness, start)
  volume.gain.exponential_ramp_to_value_at_time(0.001, start + seconds)
  wave.connect(volume)
  volume.connect(context.destination)
  wave.start(start)
  wave.stop(start + seconds)
}
