// A number that may have been misread, or read only in part, is never converted.

import ./helpers { expect_unclear }

test "a pair of amounts isn't a fraction" {
  expect_unclear("Highs of 68/72°F.", :metric)
  expect_unclear("a 50/60 lb bag", :metric)
}
