// A fraction in words is converted as its digits would be.

import remeasure
import ./helpers {
  expect_left_alone, expect_one_unclear, to_customary, to_metric, units, with_customary,
  with_metric,
}
import ./spelling { spell }

test "a fraction in words is converted" {
  (head, result, tail) = each(
    ("Walk half a mile", "800 meters", "."),
    ("Walk a third of a mile", "540 meters", "."),
    ("Walk the last third of a mile", "540 meters", "."),
    ("Add two-thirds cup", "160 milliliters", " of milk."),
    ("Cut three-quarters of an inch", "2 centimeters", "."),
    ("Cut 3/4 of an inch", "2 centimeters", "."),
    ("Cut a quarter-inch", "6.4-millimeter", " slice."),
    ("Walk 2 and a half miles", "4 kilometers", "."),
    ("It is a two-and-a-half-mile", "4-kilometer", " walk."),
    ("Add three cups (700 milliliters) and a half teaspoon", "2.5 milliliters", " of salt."),
    ("It was late. HALF A MILE", "800 METERS", " remained."),
    ("It weighs half stone", "3.2 kilograms", "."),
  )
  expect with_metric(head.replace(" (700 milliliters)", "") + tail) == "{head} ({result}){tail}"
}

test "a change of temperature by a fraction in words is converted" {
  expect with_customary("It warmed by half a degree Celsius.")
    == "It warmed by half a degree Celsius (0.9 degrees Fahrenheit)."
  expect to_customary("two-tenths of a degree Celsius warmer")
    == to_customary("0.2 degrees Celsius warmer")
}

table Bottom | value: Int | plural: Str {
  half       | 2          | "halves"
  third      | 3          | "thirds"
  quarter    | 4          | "quarters"
  fourth     | 4          | "fourths"
  eighth     | 8          | "eighths"
  tenth      | 10         | "tenths"
  sixteenth  | 16         | "sixteenths"
}

test "every fraction gives what its digits do, alone or after a whole number" {
  (bottom, joint) = (each(Bottom.all), each(" ", "-"))
  for top in 1..bottom.value {
    words = "{spell(top)}{joint}{if top == 1 { bottom.name } else { bottom.plural }}"
    digits = "{top}\u{2044}{bottom.value}"
    for unit in [" mile", " of a mile"] {
      expect to_metric(words + unit) == to_metric("{digits} miles")
      expect to_metric(digits + unit) == to_metric("{digits} miles")
    }

    for whole in [1, 21, 100, 305] {
      expected = to_metric("{whole} {digits} inches")
      for start in [spell(whole), "{whole}"] {
        for end in ["{words} inches", "{words} of an inch", "{digits} of an inch"] {
          expect to_metric("{start} and {end}") == expected
        }
      }
    }
  }
}

test "only half and quarter go without a top or an of" {
  (bottom, article) = (each(Bottom.all), each("a", "an"))
  expected = to_metric("1/{bottom.value} cups")
  expect to_metric("{article} {bottom.name} of a cup") == expected
  expect to_metric("one and {article} {bottom.name} cups") == to_metric("1 1/{bottom.value} cups")
  text = "{article} {bottom.name} cup"
  expect to_metric(text) == if bottom is :half | :quarter { expected } else { text }
}

test "an a is replaced with its fraction, unless a hyphen joins that to the unit" {
  expect to_metric(each("Walk a half mile.", "Walk a half a mile.")) == "Walk 800 meters."
  expect to_metric(each("It is a half-mile walk.", "It is a half-a-mile walk."))
    == "It is an 800-meter walk."
  expect to_metric("It rained. An eighth-of-a-mile walk") == "It rained. A 200-meter walk"
}

test "a word such as third or quarter that's prose makes no measurement" {
  text = each(
    "She poured a third cup.",
    "They cost a quarter a pound.",
    "Count his second half yards.",
    "Cut it in half in the pan, 3/4 of an in thick.",
  )
  expect_left_alone(text)
  expect remeasure.find(text, units, :metric).is_empty()
}

test "a fraction may start a range" {
  (words, digits) = each(
    ("half to three-quarters of a mile", "1/2 to 3/4 miles"),
    ("a third to a half of a mile", "1/3 to 1/2 miles"),
    ("between a quarter and two miles", "between 1/4 and 2 miles"),
    ("a quarter to a half-inch", "1/4 to 1/2-inch"),
    ("an eighth, a quarter or half an inch", "1/8, 1/4 or 1/2 inches"),
    ("three-quarters to 20 miles", "3/4 to 20 miles"),
  )
  expect to_metric(words) == to_metric(digits)
}

test "a fraction that's part of something else doesn't start a range" {
  lead = each(
    "It rose in the third quarter to ",
    "It fell by two-thirds to ",
    "It was a third and ",
    "There is a fourth, ",
  )
  expect to_metric("{lead}5 or 6 tons") == "{lead}4.5 or 5.4 tonnes"
  expect to_metric("in the last quarter to 0.5 mi") == "in the last quarter to 800 m"
  expect to_metric("It rose a quarter to 500 tons") == "It rose a quarter to 450 tonnes"
  expect to_metric("Cut it to 5 ft a quarter.") == "Cut it to 1.5 m a quarter."
  expect_left_alone("Reduce it by half to 2 cups.")
}

test "and a half after a unit belongs to it" {
  expect with_metric("Walk a mile and a half.") == "Walk a mile and a half (2.4 kilometers)."
  expect to_metric("Walk a mile and a half.") == "Walk 2.4 kilometers."
  expect to_metric("It was late. A Mile And A Half") == "It was late. 2.4 Kilometers"
  expect to_metric("It was late. A mile-and-a-half walk") == "It was late. A 2.4-kilometer walk"
}

test "and a half after a unit gives what the digits do" {
  (words, digits) = each(
    ("an inch and a half", "1 1/2 inches"),
    ("one mile and a half", "1 1/2 miles"),
    ("two feet and a half", "2 1/2 feet"),
    ("100 yd and a half", "100 1/2 yd"),
    ("a pound and a half of beef", "1 1/2 pounds of beef"),
    ("a mile and a half in the rain", "1 1/2 miles in the rain"),
    ("five feet ten inches and a half", "5 feet 10 1/2 inches"),
    ("a mile and a half to two miles", "1 1/2 miles to 2 miles"),
  )
  expect to_metric(words) == to_metric(digits)
}

test "and a half doesn't belong to a unit if a hyphen or another unit follows" {
  expect to_metric("3 miles and a half-hour") == "5 kilometers and a half-hour"
  expect to_metric("a cup and a half teaspoon") == "a cup and 2.5 milliliters"
  expect to_metric("2 cups and a half-teaspoon") == "470 milliliters and a 2.5-milliliter"
}

test "an amount isn't converted without a fraction that may be its own" {
  expect_one_unclear(
    each(
      "two miles and a quarter",
      "two inches and three quarters long",
      "2 cups and a third.",
      "2.5 miles and a half",
      "5 acres and a half million dollars",
      "a two-mile-and-a-half-long trail",
    ),
    :metric,
  )
  expect to_metric("2 cups and a third of the flour") == "470 milliliters and a third of the flour"
}
