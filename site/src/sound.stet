// Each letter sounds a note as it's laid, and heavier letters are lower.
import ./letters { weight }
import ./motion { letters_a_second }
import ./pot { Stage }
import ./saves
import ./speaker { Note, Speaker }

// A pentatonic scale, in hertz, for the weights from 1 to 9.
const scale = [587.3, 523.3, 440.0, 392.0, 329.6, 293.7, 261.6, 220.0, 196.0]
const fanfare = [392.0, 523.3, 659.3, 784.0, 1046.5]
const groan = [147.0, 123.0, 98.0, 73.0]

// Notes are scheduled ahead, and another tab can turn the sound off too.
task keep_quiet {
  run while not saves.is_sound_on

  Speaker.hush()
}

// `stage` is what the word has brought the pot to.
pub fn play_word(word: Str, stage: Stage) {
  if not saves.is_sound_on { return }
  var notes = List<Note>(), delay = 0.0
  for letter in word.bytes {
    notes.push(Note { pitch: scale[weight(letter) - 1], delay, length: 0.3 })
    delay += 1.0 / letters_a_second
  }

  ending: List<F64> = match stage {
    :growing => []
    :finished => fanfare
    :collapsed => groan
  }

  for pitch in ending {
    delay += 0.17
    notes.push(Note { pitch, delay, length: 1.2 })
  }

  Speaker.play(notes)
}
