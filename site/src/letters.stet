// How much clay each letter takes.

pub const heaviest = 9

pub type Weight = Int where 1 <= it <= heaviest

// A letter weighs about as much as it looks. Words hold only capitals, so the last row is M's.
pub table weight(letter: u8) -> Weight {
  'I'                                    => 1
  'J' or 'L'                             => 2
  'F' or 'T' or 'Y'                      => 3
  'C' or 'E' or 'P' or 'V'               => 4
  'A' or 'K' or 'S' or 'U' or 'X' or 'Z' => 5
  'D' or 'H' or 'N' or 'O' or 'R'        => 6
  'B' or 'G' or 'Q'                      => 7
  'W'                                    => 8
  else                                   => 9
}

claim every letter: u8 { weight('I') <= weight(letter) <= weight('M') }

// The weights are fixed, since saved pots are rebuilt by them. These are the weights from A to Z.
claim every index in 0..26 {
  weight('A' + u8(index)) == "57464376125296647653548535"[index] - '0'
}

pub fn letters_weighing(wanted: Weight) -> List<u8> {
  "ABCDEFGHIJKLMNOPQRSTUVWXYZ".bytes.filter(letter => weight(letter) == wanted)
}

expect letters_weighing(1) == "I".bytes
expect letters_weighing(9) == "M".bytes
