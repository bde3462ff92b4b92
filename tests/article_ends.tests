// "A foot" is one foot where it's an end of a range.

import remeasure { Outcome }
import ./helpers { expect_left_alone, to_customary, to_metric, units, with_metric }

test "a range with an a for one end is converted whole" {
  (range, result) = each(
    ("six inches to a foot", "15 centimeters to 30 centimeters"),
    ("half an inch to an inch", "1.3 centimeters to 2.5 centimeters"),
    ("a foot to 18 inches", "30 centimeters to 46 centimeters"),
    ("8 inches to more than a foot", "20 centimeters to more than 30 centimeters"),
  )
  expect with_metric("Expect {range} of snow.") == "Expect {range} ({result}) of snow."
  expect to_metric("Expect {range} of snow.") == "Expect {result} of snow."
}

test "replacing removes the a" {
  expect to_metric("Expect between half an inch and an inch of rain.")
    == "Expect between 1.3 centimeters and 2.5 centimeters of rain."
  expect to_metric("Add a cup to a cup and a half of stock.")
    == "Add 240 milliliters to 350 milliliters of stock."
  expect to_metric("It fell from 18 inches to a foot.")
    == "It fell from 46 centimeters to 30 centimeters."
  expect to_customary("Waves of half a meter to a meter are expected.")
    == "Waves of 1.6 feet to 3.3 feet are expected."
}

fn outcomes(text: Str) -> List<Outcome> {
  remeasure.find(text, units, :metric).map(found => found.outcome)
}

test "the writer's own conversion of it is kept" {
  text = "Expect six inches to a foot (15 to 30 centimeters) of snow."
  expect_left_alone(text)
  expect outcomes(text) == [Outcome.already_converted, Outcome.already_converted]
}

test "an a is no number if the amounts are equal, far apart or of different quantities" {
  (head, amount, result, tail) = each(
    ("Add", "two tablespoons", "30 milliliters", "to a gallon of water."),
    ("It is", "2 miles", "3.2 kilometers", "to a foot bridge."),
    ("There are", "12 inches", "30 centimeters", "to a foot."),
    ("There are", "3 feet", "90 centimeters", "to a yard."),
    ("Walk", "two miles", "3.2 kilometers", "to a cup final."),
  )
  expect with_metric("{head} {amount} {tail}") == "{head} {amount} ({result}) {tail}"
  expect to_metric("{head} {amount} {tail}") == "{head} {result} {tail}"
}

test "nor is it one without a measurement to join" {
  text = each("Have a cup of tea.", "It is an inch to a foot deep.", "Walk a mile to 3 shops.")
  expect_left_alone(text)
  expect outcomes(text).is_empty()
}
