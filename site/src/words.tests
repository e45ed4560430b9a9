expect is_listed("CLAY") and not is_listed("CLA") and not is_listed("")
expect tidy("  Clay ") == "CLAY"
expect not is_all_letters("CAFÉ") and not is_all_letters("TEA POT")

test "every word has 3 to 12 capitals" {
  expect all.size > 3000
  for word in all { expect 3 <= word.size <= 12 and is_all_letters(word) }
}

test "the list is in order, with no word twice" {
  for index in 1..all.size { expect all[index - 1] < all[index] }
}

expect starting_with("POTT") == ["POTTER", "POTTERY"] and starting_with("").is_empty()
