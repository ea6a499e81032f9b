// The game's noises, which are all made from plain tones.
import browser
import storage
import ./ride { Ride }

// A pentatonic scale, in semitones, so that a run of any length sounds cheerful.
const scale = [0, 2, 4, 7, 9]

live muted = storage.slot("office-roller-coaster-muted", false)
pub live is_on = not @muted.value

// A browser allows sound only after a click or a key press, so this is made for the first note.
var audio: AudioContext? = none

pub fn toggle() { @muted.set(not @muted.value) }

// The wheels, as they cross a joint in the rails.
pub fn clack() {
  play(150.0, seconds: 0.05, loudness: 0.1)
  play(110.0, delay: 0.04, seconds: 0.05, loudness: 0.1)
}

// One note for the doors, and a higher one for each person who's served.
pub fn chime(ride: Ride) {
  for note in 0..=ride.served() {
    semitones = scale[note % 5] + 12 * (note / 5)
    play(330.0 * (F64(semitones) / 12.0).exp2(), delay: 0.09 * F64(note))
  }
}

pub fn sigh() {
  for note, pitch in [247.0, 233.0, 220.0] { play(pitch, delay: 0.16 * F64(note)) }
}

fn play(pitch: F64, delay: F64 = 0.0, seconds: F64 = 0.6, loudness: F64 = 0.14) {
  if not @is_on { return }
  if @audio is none and window.supports("AudioContext") { @audio = AudioContext() }
  context = @audio else return
  start = context.current_time + delay
  tone = OscillatorNode(context, frequency: pitch, type: :triangle)
  volume = GainNode(context)
  volume.gain.set_value_at_time(loudness, start)
  volume.gain.exponential_ramp_to_value_at_time(0.001, start + seconds)
  tone.connect(volume)
  volume.connect(context.destination)
  tone.start(start)
  tone.stop(start + seconds)
}
