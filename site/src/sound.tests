import test_tabs
import ./examples { example }
import ./helpers { almost_a_vase, free_pot }
import ./player { open_studio, play }

// It holds the notes that have been played since it was last hushed.
shared type FakeSpeaker { notes: List<Note> = [] }

FakeSpeaker is Speaker {
  fn play(edit self, notes: [Note]) { @notes.extend(notes) }
  fn hush(edit self) { @notes.clear() }
}

with test_tabs, Speaker = FakeSpeaker {}

test "each letter sounds in turn, and heavier ones are lower" {
  tab = open_studio()
  play(tab, "qat rim")
  expect Speaker.notes.map(note => note.pitch) == [293.7, 587.3, 196.0]
  expect Speaker.notes.map(note => note.delay.to_fixed(2)) == ["0.00", "0.09", "0.18"]
}

test "a finished pot ends on rising notes, and a collapsed one on falling notes" {
  (word, ending): (Text, List<F64>) =
    each(("glaze", [392.0, 523.3, 659.3, 784.0, 1046.5]), ("mammoth", [147.0, 123.0, 98.0, 73.0]))
  play(open_studio(wheel: free_pot(:vase, almost_a_vase)), word)
  expect Speaker.notes[word.size..].map(note => note.pitch) == ending
}

test "a word that's played with the sound off is silent" {
  tab = open_studio()
  tab.click("Sound")
  play(tab, "clay")
  expect Speaker.notes.is_empty()
  tab.click("Sound")
  play(tab, "kiln")
  expect Speaker.notes.size == 4
}

test "turning the sound off cuts a fanfare short" {
  tab = open_studio(wheel: free_pot(:vase, almost_a_vase))
  play(tab, "glaze")
  expect Speaker.notes.size == 10
  tab.click("Sound")
  expect Speaker.notes.is_empty()
}

type Step = play_a_word | toggle_here | toggle_elsewhere

test "nothing sounds while the button says that the sound is off, however it came to" {
  set_time_limit(2m)
  tab = open_studio(wheel: free_pot(:bowl, ""))
  var is_wanted = true, unplayed = example(:bowl).words.reversed()
  for first in Step.all {
    for step in Step.all.flat_map(second => [first, second]) {
      if step == :play_a_word { play(tab, unplayed.pop() else panic("there are words left")) }
      if step == :toggle_here { tab.click("Sound") }
      if step == :toggle_elsewhere { tab.store(:local, "muted", "{is_wanted}") }
      if step != :play_a_word { is_wanted = not is_wanted }

      expect tab.attribute("Sound", "aria-pressed") == "{is_wanted}"
      if not is_wanted { expect Speaker.notes.is_empty() }
      if is_wanted and step == :play_a_word { expect not Speaker.notes.is_empty() }
    }
  }
}
