import test_tabs
import ./player { open_studio, reading }

with test_tabs

test "the key gives every letter's weight" {
  tab = open_studio()
  expect reading(tab, ".key dt") == "1 | 2 | 3 | 4 | 5 | 6 | 7 | 8 | 9"
  expect reading(tab, ".key dd") == "I | JL | FTY | CEPV | AKSUXZ | DHNOR | BGQ | W | M"
}
