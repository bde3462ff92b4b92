// The rules on several amounts hold for words.

import remeasure { System }
import ./helpers {
  expect_left_alone, expect_one_unclear, outcomes, to_customary, to_metric, with_metric,
}
import ./spelling { in_digits, spell }

test "several amounts in words are converted together" {
  (head, result, tail) = each(
    ("Expect three to five inches", "8 to 13 centimeters", " of snow."),
    ("Expect five to 10 miles", "8 to 16 kilometers", " of delays."),
    ("It is between two hundred and three hundred miles", "320 and 480 kilometers", " away."),
    ("It is two or three hundred yards", "180 or 270 meters", " away."),
    ("A room ten by twelve feet", "3 by 3.7 meters", "."),
    ("He is six feet two inches", "1.88 meters", " tall."),
    ("The six-foot-two", "1.88-meter", " guard."),
  )
  expect with_metric(head + tail) == "{head} ({result}){tail}"
}

test "a closing hundred or thousand is shared" {
  (words, digits) = each(
    ("2 or three hundred", "200 or 300"),
    ("two, three or four hundred", "200, 300 or 400"),
    ("twelve to fifteen hundred", "1,200 to 1,500"),
    ("ten to twelve hundred", "1,000 to 1,200"),
    ("from nine to six hundred", "from 900 to 600"),
    ("five to ten thousand", "5,000 to 10,000"),
    ("two and a half to three thousand", "2,500 to 3,000"),
    ("two or three hundred thousand", "200,000 or 300,000"),
    ("fifty to a hundred thousand", "50,000 to 100,000"),
    ("twenty-five to three hundred thousand", "25,000 to 300,000"),
    ("two hundred to three hundred thousand", "200,000 to 300,000"),
    ("two or three million", "2 or 3 million"),
    ("two or three hundred million", "200 or 300 million"),
  )
  expect to_metric("{words} miles") == to_metric("{digits} miles")
}

test "a closing hundred or thousand isn't shared with a number that it wouldn't suit" {
  (words, digits) = each(
    ("fifty to two hundred", "50 to 200"),
    ("ten to two hundred", "10 to 200"),
    ("five to a hundred", "5 to 100"),
    ("one to one thousand", "1 to 1,000"),
    ("minus five to two hundred", "minus 5 to 200"),
    ("one hundred to fifteen hundred", "100 to 1,500"),
    ("five hundred to two thousand", "500 to 2,000"),
    ("two thousand to three hundred thousand", "2,000 to 300,000"),
    ("two to three hundred and fifty", "2 to 350"),
    ("two to two thousand five hundred", "2 to 2,500"),
    ("two miles to three hundred", "2 miles to 300"),
  )
  expect to_metric("{words} miles") == to_metric("{digits} miles")
}

test "the and after between parts two ends, wherever else it could belong" {
  ends = [100, 150, 500, 1000, 1200, 2000, 2050, 2500, 3001]
  for low in ends {
    for high in ends.filter(end => end > low) {
      expect to_metric("between {spell(low)} and {spell(high)} feet")
        == to_metric("between {in_digits(low)} and {in_digits(high)} feet")
    }
  }

  expect to_metric("between a hundred and fifty thousand and two hundred thousand feet")
    == to_metric("between 150,000 and 200,000 feet")
}

test "ends that may share the bottom of a fraction are refused" {
  expect_one_unclear(
    each("two or three tenths of a mile", "between one and three quarters of a mile"),
    :metric,
  )
}

test "a spoken sign is never lost" {
  expect_one_unclear(
    each("minus ten-fifteen degrees Celsius", "minus about five °C", "minus a degree C and a half"),
    :customary,
  )
  expect to_customary("ten to -five °C") == "50 to 23 °F"
}

// Each # stands for a number.
const frames: List<Text> = [
  "# to just over # miles",
  "~#–~# miles",
  "# - about # miles",
  "from # miles to #.",
  "from about # mi to # a day",
  "between # mi and # a day",
  "# yd by #, he said",
  "# mm ± #",
  "# miles, give or take #.",
  "# miles give or take #.",
  "# miles or # minutes",
  "He was # and # lb.",
  "He was # and at least # mi from home",
  "Day # - # mi",
  "Day # - about # mi",
  "from 3 mi in week # to # mi",
  "Room # - # sq ft",
  "Room # - about # sq ft",
  "Do # x # yd sprints",
  "Do # by #-yard laps",
  "# x # mL",
  "# - # oz cans",
  "a #- to #-mile hike",
  "a #-by-#-foot room",
  "#, # or 200 miles",
  "He is # foot # tall.",
  "He is # feet #.",
  "a #-foot-# guard",
  "# lb # oz",
  "# pounds, # ounces",
  "# ft # to 11 inches",
  "# ft # inches to 11 inches",
  "He fell # ft # times",
  "He is # meter # tall.",
  "It rose # °C to # °C.",
  "It was #°C, # degrees Celsius warmer",
  "It was # degrees to # degrees Celsius",
  "It was # °C above the #-year average.",
]

test "a number in words does what its digits do, wherever it stands" {
  frame = each(frames)
  for (first, second) in [(1, 5), (5, 10), (6, 2), (12, 3), (25, 42), (105, 125)] {
    for system in [System.metric, System.customary] {
      expected = outcomes(fill(frame, "{first}", "{second}"), system)
      (one, two) = (spell(first).replace(" ", "-"), spell(second).replace(" ", "-"))
      for text in [
        fill(frame, one, two),
        fill(frame, one, "{second}"),
        fill(frame, "{first}", two),
      ] {
        expect (text, outcomes(text, system)) == (text, expected)
      }
    }
  }
}

fn fill(frame: Str, first: Str, second: Str) -> Text {
  frame.replace_first("#", first).replace_first("#", second)
}

test "a word that's prose is no part of a measurement" {
  text = each(
    "Take the long one - 5 mi.",
    "Take this one—5 mi.",
    "I saw no one until 5 mi.",
    "Cut the 5 mi by half.",
    "Walk the 5 mi one.",
  )
  expect to_metric(text) == text.replace("5 mi", "8 km")
  expect to_metric("Buy the 5 lb one.") == "Buy the 2.3 kg one."
  expect to_metric("a 6 foot three-legged stool") == "a 1.8 meter three-legged stool"
  expect to_metric("It was 5 ft. Two inches fell.") == "It was 1.5 m. 5 centimeters fell."
}

test "a fraction that isn't linked keeps the other end from being converted" {
  expect_left_alone("one sixty-fourth to one-sixteenth of an inch")
  expect_left_alone("two and {each("a quarter", "three-quarters")} to just over 5 miles")
}
