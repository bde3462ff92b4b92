// A list is converted whole or not at all.

import ./helpers { expect_one_unclear, to_metric }

test "a list that can't be read whole is refused" {
  expect_one_unclear(
    each(
      "The highs were 75, 68 and 72°F.",
      "Choose 100, 50 or 25 miles.",
      "Choose 5, 10, 15, 20 miles.",
    ),
    :metric,
  )
}

test "one that rises to an and or an or is converted" {
  expect to_metric("Choose 25, 50 or 100 miles.") == "Choose 40, 80 or 160 kilometers."
}

test "a date makes no list" {
  expect to_metric("On August 5, 2020, 500 acres burned.")
    == "On August 5, 2020, 202 hectares burned."
}
