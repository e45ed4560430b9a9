import codec
import sha256
import ./helpers { date_of, one_cycle, plain_lean }
import ./words

fn expect_fair_order(date: Date) {
  ordered = words_on(date)
  expect ordered.size == 3 and Set.of(ordered).size == 3
  for word in ordered {
    expect words.is_listed(word) and plain_lean(word) > F64(form_on(date).limit) + 0.01
    if date.plus_days(-1) is some(yesterday) { expect not words_on(yesterday).has(word) }
  }
}

test "each day orders three words that would topple its bare wheel, and none from the day before" {
  for date in one_cycle() { expect_fair_order(date) }
}

test "so does a date that's far away" {
  expect_fair_order(date_of(each("0000-01-01", "1969-12-31", "1970-01-01", "9999-12-31")))
}

test "no order comes twice in a cycle" {
  expect Set.of(one_cycle().map(date => words_on(date))).size == cycle_days
}

// Saved pots and bests go by their dates, and friends may have different versions of the page. If
// this test fails, put back what was changed, and leave the digest alone.
const orders_digest = "aaaa318049d4093fae4377fe2c971c4165dfce1ac04ce86c6613090165eb5327"

test "what a date orders never changes" {
  orders = one_cycle().map(date => "{date} {form_on(date).name} {words_on(date).join(" ")}")
  expect orders[0] == "2027-03-01 vase ORCHID LARCH BREEZE"
  expect codec.hex(sha256.sha256(orders.join("\n"))) == orders_digest
}
