// Two amounts after a word such as "rose" may be a range of changes, or a change and where it led.

import ./helpers { expect_one_unclear, with_customary, with_metric }

test "a range of changes doesn't end as a temperature" {
  expect_one_unclear("Temperatures will rise by 1.1°C to 6.4°C.", :customary)
  expect_one_unclear("Temperatures will rise 0.3°C to 4.8°C by 2100.", :customary)
  expect_one_unclear("Temperatures are projected to increase 2°F to 11.5°F by 2100.", :metric)
}

test "one that can only be a range is converted" {
  expect with_customary("It will rise by 1.1 to 6.4°C.")
    == "It will rise by 1.1 to 6.4°C (2.0 to 11.5°F)."
  expect with_customary("It will be 1.1°C to 6.4°C warmer.")
    == "It will be 1.1°C to 6.4°C (2.0°F to 11.5°F) warmer."
}

test "so is a change that leads to a lesser amount, or to one that isn't small" {
  expect with_customary("It rose 1°C to 10°C.") == "It rose 1°C to 10°C (1.8°F to 50°F)."
  expect with_customary("It fell 1°C to -6°C.") == "It fell 1°C to -6°C (1.8°F to 21°F)."
  expect with_metric("It fell 9°F to 5°F.") == "It fell 9°F to 5°F (5°C to -15°C)."
  expect with_metric("It rose 5°F to 70°F.") == "It rose 5°F to 70°F (2.8°C to 21°C)."
}
