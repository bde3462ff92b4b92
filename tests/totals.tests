// A total isn't converted without its share, which has no unit to convert.

import ./helpers { expect_unclear, with_metric }

test "a total is left alone, and reported" {
  text = each(
    "It burned 300 out of 500 acres.",
    "One in three miles of road is in poor shape.",
    "1 in 3 miles of road is in poor shape.",
    "One in every five miles is in poor shape.",
    "They have paved 40 of the 100 miles.",
    "It lost 2 million of its 5 million acres.",
  )
  expect_unclear(text, :metric)
  expect_unclear("One in four hectares is lost.", :customary)
}

test "an amount after any other number is converted" {
  (head, result, tail) = each(
    ("Half of the 10 miles", "16 kilometers", " is paved."),
    ("They paved 10 percent of the 500 miles", "800 kilometers", "."),
    ("It was one of the 10-mile", "16-kilometer", " races."),
    ("It was built in 1990 in 3,000 acres", "1,200 hectares", " of forest."),
    ("He won 2 in 30 mph", "48 km/h", " winds."),
  )
  expect with_metric(head + tail) == "{head} ({result}){tail}"
  expect with_metric("They paved 40 miles of the 100 miles.")
    == "They paved 40 miles (64 kilometers) of the 100 miles (160 kilometers)."
}
