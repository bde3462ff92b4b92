// A temperature that's measured from a baseline is a change.

import ./helpers { with_customary, with_metric }

test "a baseline may be dated" {
  (head, result, tail) = each(
    ("July was 1.5°C", "2.7°F", "above the 1850-1900 average."),
    ("July was 0.7°C", "1.3°F", "above the 20th-century average."),
    ("It was 10°C", "18°F", "below the 30-year average."),
  )
  expect with_customary("{head} {tail}") == "{head} ({result}) {tail}"
  expect with_metric("It was 5°F above the 1991–2020 average.")
    == "It was 5°F (2.8°C) above the 1991–2020 average."
}
