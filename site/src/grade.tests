import ./helpers { pot_of }

test "the grade goes by the average lean, as a share of the limit" {
  // The leans are 11.711, 10.424 and 8.310.
  expect average_lean(pot_of(:vase, "CLAY KILN WHEEL")).to_fixed(2) == "10.15"
  expect grade_of(pot_of(:vase, "CLAY KILN WHEEL")) == :wobbly
  expect grade_of(pot_of(:bowl, "CLAY KILN WHEEL")) == :steady

  // These average 6.23.
  expect grade_of(pot_of(:jar, "CLAY ORCHESTRA")) == :steady
  expect grade_of(pot_of(:bowl, "CLAY ORCHESTRA")) == :masterly
}
