// Where the notes go. It's a port so that a test can listen.
import browser

// The pitch is in hertz. The delay and the length are in seconds.
pub data Note { pitch: F64, delay: F64, length: F64 }

pub port Speaker {
  play(notes: [Note])

  // Stops the notes that are sounding, and those that are still to come.
  hush()
}

// A browser allows sound only after a click or a key press, so this is made for the first notes.
var audio: AudioContext? = none

// Every note since the last hush goes through this.
var output: GainNode? = none

pub data BrowserSpeaker {}

pub BrowserSpeaker is Speaker {
  fn play(self, notes: [Note]) { schedule(notes) }
  fn hush(self) { unplug() }
}

fn schedule(notes: [Note]) {
  if @audio is none and window.supports("AudioContext") { @audio = AudioContext() }
  context = @audio else return
  cable = @output else GainNode(context)
  cable.connect(context.destination)
  @output = cable
  now = context.current_time
  for note in notes { pluck(cable, note.pitch, now + note.delay, note.length) }
}

fn unplug() {
  if @output is some(output) { output.disconnect() }
  @output = none
}

fn pluck(cable: GainNode, pitch: F64, start: F64, seconds: F64) {
  tone = OscillatorNode(cable.context, frequency: pitch, type: :triangle)
  volume = GainNode(cable.context)
  volume.gain.set_value_at_time(0.0, start)
  volume.gain.linear_ramp_to_value_at_time(0.12, start + 0.008)
  volume.gain.exponential_ramp_to_value_at_time(0.001, start + seconds)
  tone.connect(volume)
  volume.connect(cable)
  tone.start(start)
  tone.stop(start + seconds)
}
