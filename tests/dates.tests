// A date is no part of the measurement after it.

import ./helpers { to_metric }

test "a date between two amounts stays" {
  date = each(
    "on August 5, 2020",
    "on Aug. 5",
    "on Sept 5th, 2020",
    "in early 2019",
    "at the end of 2019",
  )
  expect to_metric("It grew from 300 acres {date} to 500 acres.")
    == "It grew from 120 hectares {date} to 202 hectares."
}

test "so does one before a list" {
  expect to_metric("On Jan. 5, 10 or 12 inches of snow fell.")
    == "On Jan. 5, 25 or 30 centimeters of snow fell."
}

test "an amount that only looks like a year is converted" {
  expect to_metric("Elevations of 2000 to 3000 feet") == "Elevations of 610 to 910 meters"
}
