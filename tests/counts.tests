// The number of times that a length is run isn't a dimension.

import ./helpers { to_customary, with_customary }

test "a count isn't converted" {
  expect with_customary("Do 10 x 100 m sprints.") == "Do 10 x 100 m (330 ft) sprints."
  expect to_customary("Do 10 x 100 m sprints.") == "Do 10 x 330 ft sprints."
}

test "a dimension is" {
  expect with_customary("A 10 x 100 m strip.") == "A 10 x 100 m (33 x 330 ft) strip."
}
