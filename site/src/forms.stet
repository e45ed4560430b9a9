// The pots that can be made. Each has a height to reach, in turns of the coil, and a limit on its
// lean.
import ./lean { position_count }

pub table Form | title: Str | turns: Int | limit: Int {
  bowl         | "Bowl"     | 4          | 20
  jar          | "Jar"      | 7          | 18
  vase         | "Vase"     | 10         | 15
  bottle       | "Bottle"   | 14         | 11
}

pub fn Form.letters_needed(self) -> Int { @turns * position_count }
