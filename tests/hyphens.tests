// A unit's name may have hyphens between its words.

import ./helpers { to_metric, with_customary, with_metric }

test "a hyphenated name is read whole, and its result is hyphenated" {
  expect with_metric("A 2,400-square-foot house.")
    == "A 2,400-square-foot (220-square-meter) house."
  expect with_metric("A 55-mile-per-hour limit.")
    == "A 55-mile-per-hour (89-kilometer-per-hour) limit."
  expect to_metric("A 55-mile-per-hour limit.") == "An 89-kilometer-per-hour limit."
  expect with_customary("A 75-square-meter flat.") == "A 75-square-meter (810-square-foot) flat."
}
