// A number that names something is no part of the measurement after it.

import ./helpers { to_metric, with_customary, with_metric }

test "a label isn't converted" {
  expect with_metric("Room 101 - 500 sq ft") == "Room 101 - 500 sq ft (46 m²)"
  expect with_metric("BEDROOM 2 – 12 x 10 ft") == "BEDROOM 2 – 12 x 10 ft (3.7 x 3 m)"
  expect to_metric("Unit 5 - 800 sq ft") == "Unit 5 - 74 m²"
  expect with_customary("Version 2 - 10 kg") == "Version 2 - 10 kg (22 lb)"
}

test "a range is" {
  expect with_metric("Each room 100-500 sq ft") == "Each room 100-500 sq ft (9-46 m²)"
  expect with_metric("Walk 5 - 10 miles.") == "Walk 5 - 10 miles (8 - 16 kilometers)."
}
