// Two amounts after a word such as "rose" may be a range of changes, or a change and where it led.

import remeasure { System }
import ./helpers { converted, expect_one_unclear, with_customary, with_metric }

test "a range of changes doesn't end as a temperature" {
  expect_one_unclear("Temperatures will rise by 1.1°C to 6.4°C.", :customary)
  expect_one_unclear("Temperatures will rise 0.3°C to 4.8°C by 2100.", :customary)
  expect_one_unclear("Temperatures are projected to increase 2°F to 11.5°F by 2100.", :metric)
}

test "a pair that can only be a range of changes is converted" {
  expect with_customary("It will rise by 1.1 to 6.4°C.")
    == "It will rise by 1.1 to 6.4°C (2.0 to 11.5°F)."
  expect with_customary("It will be 1.1°C to 6.4°C warmer.")
    == "It will be 1.1°C to 6.4°C (2.0°F to 11.5°F) warmer."
}

test "a change that leads to a lesser amount, or to one that isn't small, is converted" {
  expect with_customary("It rose 1°C to 10°C.") == "It rose 1°C to 10°C (1.8°F to 50°F)."
  expect with_customary("It fell 1°C to -6°C.") == "It fell 1°C to -6°C (1.8°F to 21°F)."
  expect with_metric("It fell 9°F to 5°F.") == "It fell 9°F to 5°F (5°C to -15°C)."
  expect with_metric("It rose 5°F to 70°F.") == "It rose 5°F to 70°F (2.8°C to 21°C)."
}

// Amounts are counted in tenths of a degree, and a small one is below `limit`.
table Scale  | symbol: Str | limit: Int | target: System {
  celsius    | "°C"        | 100        | :customary
  fahrenheit | "°F"        | 180        | :metric
}

type Tenths = Int where -200 <= it <= 400

fn written(tenths: Int) -> Text { (F64(tenths) / 10.0).to_fixed(1) }

const leads: List<Text> = ["will rise by ", "fell ", "may change by about ", "up ", "warmed "]

test "no range of changes that rises to a small amount is converted" (low: Tenths, choice: u8) {
  for scale in Scale.all {
    high = 1 + Int(choice) % (scale.limit - 1)
    if low >= high { continue }
    for lead in leads {
      for degrees in [scale.symbol, "°", " degrees"] {
        text = "{lead}{written(low)}{degrees} to {written(high)}{scale.symbol}"
        expect_one_unclear(text, scale.target)
      }
    }
  }
}

test "a change and its destination are each converted as if alone, unless they may be a range" {
  (scale, change) = (each(Scale.all), each(-60, 0, 1, 15, 60, 250))
  for end in [-60, 0, 1, 15, 60, scale.limit - 1, scale.limit, 300] {
    (first, second) = (written(change) + scale.symbol, written(end) + scale.symbol)
    text = "rose {first} to {second}"
    if max(change, 0) < end < scale.limit or change.abs() < end < 5 * change.abs() {
      expect_one_unclear(text, scale.target)
    } else {
      parts = ["rose {first}", second].map(part => converted(part, scale.target, :replace))
      expect converted(text, scale.target, :replace) == parts.join(" to ")
    }
  }
}

test "a change and a temperature on different scales are compared by their size" {
  expect_one_unclear("It rose 0.5°F to 6°C.", :customary)
  expect with_metric("It fell 5°C to 8°F.") == "It fell 5°C to 8°F (5°C to -13.3°C)."
}
