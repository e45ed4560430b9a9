// Where the notes go. It's a port so that a test can listen.
import browser

// The pitch is in hertz. The delay and the length are in seconds.
pub data Note { pitch: F64, delay: F64, length: F64 }

pub port Speaker {
  play(notes: [Note])
}

// A browser allows sound only after a click or a key press, so this is made for the first notes.
var audio: AudioContext? = none

pub data BrowserSpeaker {}

pub BrowserSpeaker is Speaker {
  fn play(self, notes: [Note]) { schedule(notes) }
}

fn schedule(notes: [Note]) {
  if @audio is none and window.supports("AudioContext") { @audio = AudioContext() }
  context = @audio else return
  now = context.current_time
  for note in notes { pluck(context, note.pitch, now + note.delay, note.length) }
}

fn pluck(context: AudioContext, pitch: F64, start: F64, seconds: F64) {
  tone = OscillatorNode(context, frequency: pitch, type: :triangle)
  volume = GainNode(context)
  volume.gain.set_value_at_time(0.0, start)
  volume.gain.linear_ramp_to_value_at_time(0.12, start + 0.008)
  volume.gain.exponential_ramp_to_value_at_time(0.001, start + seconds)
  tone.connect(volume)
  volume.connect(context.destination)
  tone.start(start)
  tone.stop(start + seconds)
}
