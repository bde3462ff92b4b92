// A measurement that already has a conversion doesn't get another.

import remeasure
import ./helpers { expect_left_alone, units, with_metric }
import ./model { Model }

test "a measurement that has a conversion doesn't get another, in either direction" {
  expect_left_alone(
    each(
      "10 miles (16 km)",
      "16 km [10 miles]",
      "10 miles (approx. 16 km)",
      "10 mi. (16 km.)",
      "10 miles\n(16 km)",
      "10 miles (20 km)",
      "1 cup (120 g)",
      "10 mi/16 km",
      "10 miles, or about 16 km",
      "1 mile is 1.6 km",
      "6 feet tall (1.8 m)",
      "10 miles (16 km; 8.7 nmi)",
      "a 10-mile-long (16-kilometer) lake",
    )
  )
}

test "a neighbor that says something else isn't a conversion" {
  expect with_metric("10 mi (2 km of it uphill)") == "10 mi (16 km) (2 km of it uphill)"
  expect with_metric("10 mi or 2 km") == "10 mi (16 km) or 2 km"
  expect with_metric("I ran 10 mi. 16 km is far.") == "I ran 10 mi (16 km). 16 km is far."
  expect with_metric("1 lb (16 oz)") == "1 lb (450 g) (16 oz (450 g))"
}

test "a parenthesis doesn't split a hyphenated word" {
  expect with_metric("a 10-mile-long lake") == "a 10-mile-long (16-kilometer) lake"
}

test "an oven's gas mark doesn't hide its conversion" { expect_left_alone("200°C/400°F/gas 6") }

test "the temperature at a height isn't its conversion" {
  expect with_metric("at 5,000 ft (10°C)") == "at 5,000 ft (1,520 m) (10°C)"
}

test "an oven's other settings never hide a conversion" {
  setting = each("gas 4", "Gas Mark 4", "fan")
  expect_left_alone("350°F/180°C/{setting}")
  expect_left_alone("180°C/350°F/{setting}")
  expect_left_alone("350°F (180°C/{setting})")
}

test "an aside is a conversion only if it measures the same thing, or weighs a volume" {
  (own, other) = (each(Model.all), each(Model.all))
  is_alike = own.quantity == other.quantity
    or (own.quantity, other.quantity) is (:volume, :mass) | (:mass, :volume)
  found = remeasure.find("5 {own.symbol} (7 {other.symbol})", units, own.other_system())
  expect (found[0].outcome == :already_converted) == (is_alike and own.system != other.system)
}
