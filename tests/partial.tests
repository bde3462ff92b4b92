// A number in words is converted whole or not at all.

import ./helpers { expect_one_unclear, to_metric, with_metric }
import ./spelling { in_digits, spell }

test "part of a longer or vaguer number is refused" {
  expect_one_unclear(
    each(
      "It is two point five miles.",
      "It spilled half a million gallons.",
      "It is several hundred miles.",
      "It rises a few thousand feet.",
      "Order twenty five-gallon drums.",
    ),
    :metric,
  )
}

const unread: List<Text> = [
  "two point five",
  "zero point two five",
  "2 point five",
  "two point 5",
  "two point oh five",
  "about point five",
  "one oh five",
  "two fifty",
  "nineteen eighty-four",
  "half a million",
  "a half million",
  "a quarter of a million",
  "three quarters of a billion",
  "3/4 of a million",
  "a fifth of a million",
  "two and a half million",
  "2 and a half thousand",
  "a million and a half",
  "two thousand million",
  "three trillion",
  "two trillion five hundred billion",
  "2 million five hundred thousand",
  "2 hundred",
  "several hundred and fifty",
  "a few hundred thousand",
  "a couple of hundred",
  "many more thousand",
  "three sixty-fourths of a",
  "one twenty-fourth of a",
  "five quarters of a",
  "a few tenths of a",
  "3 quarters of a",
  "1 third of a",
  "one and half",
]

test "part of a number is refused with spaces or hyphens, in any capitals, and in a range" {
  number = each(unread)
  takes_singular = number.ends_with(" a") or number.ends_with("half")
  phrase = "{number} {if takes_singular { "mile" } else { "miles" }}"
  for text in [phrase, phrase.upper_ascii(), "{number} mile".replace(" ", "-")] {
    expect_one_unclear("It is {text}.", :metric)
  }

  if not takes_singular { expect_one_unclear("It is {number} or 9 miles.", :metric) }
}

test "a number in words that's parted by a comma, by digits or by emphasis is refused" {
  expect_one_unclear(
    each(
      "two thousand, five hundred miles",
      "one million, two hundred thousand, five hundred miles",
      "two hundred and 50 miles",
      "*twenty* five miles",
      "a one fifty ounce jar",
      "the last half million gallons",
      "forty below zero Fahrenheit",
      "ten degrees below zero Fahrenheit",
      "five foot ten point five inches",
    ),
    :metric,
  )
}

test "a count before a hyphenated amount is kept" {
  expect with_metric("Buy two fifteen-ounce cans.") == "Buy two fifteen-ounce (430-gram) cans."
  expect with_metric("Buy two 15-ounce cans.") == "Buy two 15-ounce (430-gram) cans."
  expect to_metric("Run ten half-mile laps, or a dozen five- to ten-mile ones.")
    == "Run ten 800-meter laps, or a dozen 8- to 16-kilometer ones."
}

test "a word before a hyphenated amount is a count just if it couldn't be part of that" {
  count = each(1, 2, 12, 20, 21, 90, 100, 120, 2000)
  for size in [1, 5, 9, 10, 15, 20, 55, 300] {
    text = "{spell(count)} {spell(size).replace(" ", "-")}-gallon drums"
    could_be_part = match count {
      20 | 90 | 120 => size < 10 or size == 300
      100 => size < 100
      2000 => true
      else => false
    }

    if could_be_part {
      expect_one_unclear(text, :metric)
    } else {
      expect to_metric(text) == "{spell(count)} {to_metric("{in_digits(size)}-gallon")} drums"
    }
  }

  expect_one_unclear(each("two hundred-mile races", "three quarter-inch slices"), :metric)
}

test "a neighboring word that's no part of the number doesn't refuse it" {
  lead = each(
    "a vantage point ",
    "In 1990 ",
    "a city of two million, ",
    "half of ",
    "three loops, each one ",
    "a small one ",
    "In the third quarter ",
    "On day two ",
    "some ",
    "Chapter Twenty\n\n",
  )
  expect to_metric("{lead}five miles") == "{lead}8 kilometers"
  expect to_metric("At one point 500 mi; many a hundred mi") == "At one point 800 km; many 160 km"
  expect to_metric("two-three miles; ten-twenty miles") == "3.2-5 kilometers; 16-32 kilometers"
}
