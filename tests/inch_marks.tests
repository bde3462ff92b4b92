// Two apostrophes or primes are an inch mark.

import ./helpers { expect_left_alone, to_metric }

const marks: List<Text> = ["''", "’’", "′′"]

test "a doubled mark is inches" {
  expect to_metric("The shelf measures 24{each(marks)} wide.") == "The shelf measures 61 cm wide."
  expect to_metric("He is 5'10'' tall.") == "He is 1.78 m tall."
  expect to_metric("It is 24'' x 36''.") == "It is 61 cm x 91 cm."
}

test "it may close a quotation" { expect_left_alone("The ''top 24'' are here.") }
