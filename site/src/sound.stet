// Each letter sounds a note as it's laid, and heavier letters are lower.
import browser
import storage
import ./letters { weight }
import ./motion { letters_a_second }
import ./pot { Stage }

// A pentatonic scale, in hertz, for the weights from 1 to 9.
const scale = [587.3, 523.3, 440.0, 392.0, 329.6, 293.7, 261.6, 220.0, 196.0]
const fanfare = [392.0, 523.3, 659.3, 784.0, 1046.5]
const groan = [147.0, 123.0, 98.0, 73.0]

live muted = storage.slot("muted", false)
pub live is_on = not @muted.value

// A browser allows sound only after a click or a key press, so this is made for the first word.
var audio: AudioContext? = none

pub fn toggle() { @muted.set(@is_on) }

// `stage` is what the word has brought the pot to.
pub fn play_word(word: Str, stage: Stage) {
  if not @is_on { return }
  if @audio is none and window.supports("AudioContext") { @audio = AudioContext() }
  context = @audio else return
  var time = context.current_time
  for letter in word.bytes {
    pluck(context, scale[weight(letter) - 1], time, 0.3)
    time += 1.0 / letters_a_second
  }

  ending: List<F64> = match stage {
    :growing => []
    :finished => fanfare
    :collapsed => groan
  }

  for pitch in ending {
    time += 0.17
    pluck(context, pitch, time, 1.2)
  }
}

fn pluck(context: AudioContext, pitch: F64, start: F64, seconds: F64) {
  tone = OscillatorNode(context, frequency: pitch, type: :triangle)
  volume = GainNode(context)
  volume.gain.set_value_at_time(0.0, start)
  volume.gain.linear_ramp_to_value_at_time(0.12, start + 0.008)
  volume.gain.exponential_ramp_to_value_at_time(0.001, start + seconds)
  tone.connect(volume)
  volume.connect(context.destination)
  tone.start(start)
  tone.stop(start + seconds)
}
