// Amounts that only stand side by side aren't added into a compound.

import ./helpers { expect_one_unclear, to_metric }

test "two lengths that may be separate are refused" {
  expect_one_unclear(
    each("Buy a 50-foot 5/8-inch hose.", "The plane flew 300 miles 3,000 feet above the sea."),
    :metric,
  )
}

test "a number that counts something else isn't inches" {
  expect to_metric("The water rose 1 foot 3 days ago.")
    == "The water rose 30 centimeters 3 days ago."
  expect to_metric("Buy a 6 foot 3-prong cord.") == "Buy a 1.8 meter 3-prong cord."
}

test "a true compound is still added" {
  expect to_metric("It is 26 miles 385 yards.") == "It is 42.195 kilometers."
  expect to_metric("He is 5 ft 10 1/2 in tall.") == "He is 1.79 m tall."
  expect to_metric("A 6 foot 2 guard scored.") == "A 1.88 meter guard scored."
}
