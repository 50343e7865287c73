// The sound of bronze keys and a gong, made from sine waves.
import browser
import ../../share/notation { Note }

// A browser allows sound only after a click or a key press, so this is made for the first note.
var audio: AudioContext? = none

// When the next beat is due, by the audio clock, which is steadier than the page's timers.
var next_beat_at = 0.0

// Every gamelan is tuned differently. This is a typical pelog scale, in hertz.
table pitch(note: Note) -> F64 {
  1 => 466.0
  2 => 499.0
  3 => 545.0
  4 => 637.0
  5 => 686.0
  6 => 733.0
  7 => 807.0
}

// Instruments are tuned in pairs this many hertz apart, which makes the shimmer called ombak.
const ombak = 7.0

// `pan` goes from -1 for the left ear to 1 for the right.
pub data Voice { note: Note, pan: F64 }

fn context() -> AudioContext? {
  if @audio is none and window.supports("AudioContext") { @audio = AudioContext() }
  @audio
}

pub fn strike(note: Note) {
  sound = context() else return
  ring_key(sound, Voice { note, pan: 0.0 }, sound.current_time, 0.7)
}

// Each beat follows the last by exactly `seconds`, as long as this is called at about that rate.
pub fn play_beat(voices: [Voice], has_gong: Bool, seconds: F64) {
  sound = context() else return
  now = sound.current_time
  at = if now < @next_beat_at < now + 0.15 { @next_beat_at } else { now + 0.05 }
  @next_beat_at = at + seconds

  // A player damps each key soon after the next one is struck.
  for voice in voices { ring_key(sound, voice, at, seconds * 2.5) }
  if has_gong {
    for frequency in [116.0, 119.0, 233.0] {
      ring(sound, sound.destination, frequency, 0.09, at, 2.5)
    }
  }
}

fn ring_key(sound: AudioContext, voice: Voice, at: F64, seconds: F64) {
  place = StereoPannerNode(sound, pan: voice.pan)
  place.connect(sound.destination)
  frequency = pitch(voice.note)
  ring(sound, place, frequency, 0.12, at, seconds)
  ring(sound, place, frequency + ombak, 0.1, at, seconds)

  // A bar's overtones aren't whole multiples of its pitch, which is why it sounds like metal.
  ring(sound, place, frequency * 2.76, 0.06, at, seconds / 2.0)
  ring(sound, place, frequency * 5.4, 0.03, at, 0.08)
}

fn ring(sound: AudioContext, to: AudioNode, frequency: F64, loudness: F64, at: F64, seconds: F64) {
  tone = OscillatorNode(sound, frequency: frequency)
  volume = GainNode(sound, gain: 0.0)
  volume.gain.set_value_at_time(0.0, at)
  volume.gain.linear_ramp_to_value_at_time(loudness, at + 0.003)
  volume.gain.exponential_ramp_to_value_at_time(0.001, at + seconds)
  tone.connect(volume)
  volume.connect(to)
  tone.start(at)
  tone.stop(at + seconds)
}
