// The built-in list of words.

// Only add to this file, since saved pots are rebuilt from their words. words.tests says how.
const source: Str = embed "words.txt"

// In capitals, and in alphabetical order.
pub const all: List<Text> = source.upper_ascii().words().list().map(word => Text(word))

pub fn is_listed(word: Str) -> Bool {
  claim result == all.has(word)

  all.any(listed => listed == word)
}

// What someone typed, as the list would spell it.
pub fn tidy(typed: Str) -> Text { typed.trim().upper_ascii() }

pub fn is_all_letters(text: Str) -> Bool { text.bytes.all(byte => byte is 'A'..='Z') }

// The shortest come first.
pub fn starting_with(start: Str) -> List<Text> {
  if start.is_empty() { return [] }
  all.filter(word => word.starts_with(start)).sorted_by(word => word.size)
}
