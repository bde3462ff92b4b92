// A word that may belong to another phrase doesn't make a temperature a change, nor the reverse.

import ./helpers { expect_unclear }

test "a temperature isn't converted as a change for a word that only stands next to it" {
  expect_unclear("Add 110°F water to the yeast.", :metric)
  expect_unclear("Temperatures above 30°C increase mortality.", :customary)
}
