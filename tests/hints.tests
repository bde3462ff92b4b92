// A small temperature is refused where its sentence hints at a change.

import ./helpers { expect_left_alone, last_outcome, to_customary, with_customary, with_metric }

test "a small temperature that may be a change is left alone, and reported" {
  text = each(
    "The treaty aims to limit global warming to 1.5°C.",
    "Warming could reach 3°C by 2100.",
    "The increase was limited to 2°C.",
    "July was 0.3°C above 2016.",
  )
  expect_left_alone(text)
  expect last_outcome(text, :customary) == :unclear
}

test "so is one in Fahrenheit" {
  expect_left_alone("Keep warming below 2.7°F.")
  expect last_outcome("Keep warming below 2.7°F.", :metric) == :unclear
}

test "an earlier change is a hint, and is still converted" {
  text = "Temperatures rose 3°C in the north and 2°C in the south."
  expect with_customary(text) == "Temperatures rose 3°C (5.4°F) in the north and 2°C in the south."
  expect to_customary(text) == "Temperatures rose 5.4°F in the north and 2°C in the south."
  expect last_outcome(text, :customary) == :unclear
}

test "one that isn't small, or has no hint in its sentence, is still a temperature" {
  (head, result, tail) = each(
    ("It will rise to 5°C", "41°F", "."),
    ("After warming to 10°C", "50°F", ", add the yeast."),
    ("Despite warming, it was 0°C", "32°F", "."),
    ("Warming is real. It fell to 2°C", "36°F", "."),
    ("It was 2°C", "36°F", " despite warming."),
    ("the 1.5°C", "34.7°F", " target"),
  )
  expect with_customary("{head}{tail}") == "{head} ({result}){tail}"
}

test "a hint doesn't affect a change, or a phrase that holds both" {
  expect with_customary("Warming of 2°C") == "Warming of 2°C (3.6°F)"
  expect with_customary("After warming, 5 ± 2°C") == "After warming, 5 ± 2°C (41 ± 3.6°F)"
  expect with_metric("Despite warming, it fell 9°F to 5°F.")
    == "Despite warming, it fell 9°F to 5°F (5°C to -15°C)."
}
