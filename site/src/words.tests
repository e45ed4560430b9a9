import codec
import sha256

expect is_listed("CLAY") and not is_listed("CLA") and not is_listed("")
expect tidy("  Clay ") == "CLAY"
expect not is_all_letters("CAFÉ") and not is_all_letters("TEA POT")

test "every word has 3 to 12 capitals" {
  expect all.size > 3000
  for word in all { expect 3 <= word.size <= 12 and is_all_letters(word) }
}

test "the list is in order, with no word twice" {
  for index in 1..all.size { expect all[index - 1] < all[index] }
}

expect starting_with("POTT") == ["POTTER", "POTTERY"] and starting_with("").is_empty()

// Saved pots are rebuilt from their words, so a word that leaves the list, or is respelled, cuts
// short every pot that used it. If this test fails, put the word back, and leave the digest alone.
// A new word goes in `added_words` as well as in words.txt, and is then held in the same way.
const first_digest = "b845fc136f3b6525197120df44752aec1c3eba724ee1c49186dc76e89f0d84ab"
const added_words: List<Text> = []

test "no word ever leaves the list" {
  first_words = all.filter(word => not added_words.has(word))
  expect codec.hex(sha256.sha256(first_words.join(" "))) == first_digest
  expect added_words.all(word => is_listed(word))
}
