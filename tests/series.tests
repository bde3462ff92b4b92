import ./helpers { expect_left_alone, expect_one_unclear, to_customary, to_metric, with_metric }

test "a range is converted as a whole" {
  expect with_metric("5–10 miles") == "5–10 miles (8–16 kilometers)"
  expect to_metric("5-10 mi; 5 to 10 mi; from 10 to 5 mi") == "8-16 km; 8 to 16 km; from 16 to 8 km"
  expect with_metric("between 5 and 10 lb") == "between 5 and 10 lb (2.3 and 4.5 kg)"
  expect to_metric("a 5- to 10-mile hike") == "an 8- to 16-kilometer hike"
}

test "both ends of a range get the same unit" {
  expect to_metric("2 to 9 ft") == "0.6 to 2.7 m"
  expect to_metric("between 900 feet and 2 miles") == "between 0.274 kilometers and 3.2 kilometers"
  expect to_metric("500 m to 2 mi") == "0.5 km to 3.2 km"
}

test "close ends stay apart and in order" { expect to_metric("299–300 mi") == "481–483 km" }

test "close tolerances stay apart and in order" {
  expect to_metric("±1 oz to ±28 g") == "±28.3 g to ±28 g"
}

test "dimensions share a unit, and a count doesn't" {
  expect to_metric("10 by 12 feet; 2×4×8 ft") == "3 by 3.7 meters; 0.6×1.2×2.4 m"
  expect to_metric(`a 9x13-inch pan; 9"x13"; 8½ x 11 in.`)
    == "a 23x33-centimeter pan; 23 cm x 33 cm; 22 x 28 cm."
  expect to_customary("5m x 3m; 2 x 500 ml") == "16ft x 10ft; 2 x 17 fl oz"
  expect_left_alone(each("a 4x4 in snow", "1920 x 1080 in fullscreen", "the 4 x 100 m relay"))
}

test "lists and tolerances share a unit" {
  expect to_metric("5, 10, or 15 mi") == "8, 16, or 24 km"
  expect to_metric("depths of 5 and 100 ft") == "depths of 1.5 and 30 m"
  expect to_customary("100 ± 0.5 mm; 100 +/-5 kg") == "3.937 ± 0.02 in; 220 +/-11 lb"
}

test "a tolerance whose sign has lost its minus shares its amount's unit" {
  expect to_customary("100 +/ 5 mm") == "3.94 +/ 0.2 in"
}

test "a number that counts something else is no part of a series" {
  expect to_metric("from 3 mi in 1990 to 5 mi") == "from 5 km in 1990 to 8 km"
  expect to_metric("On May 3, 5 or 10 mi") == "On May 3, 8 or 16 km"
  expect to_metric("He was 25 and 165 lb. Day 2 - 5 mi") == "He was 25 and 75 kg. Day 2 - 8 km"
  expect with_metric("- 5 mi\n- 10 mi") == "- 5 mi (8 km)\n- 10 mi (16 km)"
}

test "half of a range is never converted" {
  expect_left_alone(
    each("a dozen to 20 miles", "from 5 miles to 10.", "from 3 feet to 5 in a year")
  )
}

test "a range with a conversion is left alone" {
  expect_left_alone(each("5–10 mi (8 to 16 km)", "5-10 mi/8-16 km", "10 miles - 16 km"))
}

test "a word may qualify the second end" {
  expect to_metric("5 to about 10 mi; 5 or more than 10 mi")
    == "8 to about 16 km; 8 or more than 16 km"
  expect to_metric("5, maybe 10 mi; 5 vs. 10 mi") == "8, maybe 16 km; 8 vs. 16 km"
}

test "one end is not converted without the other, nor an amount without its tolerance" {
  expect_left_alone(each("5 to just over 10 miles", "fifteen to just over 20 miles", "100 mm ± 2"))
}

test "whatever stands between a range's ends, both are converted or neither is" {
  link = each(" to ", " or ", " and ", " thru ", " until ", "+ to ", "** to ", "–", " - ", " -")
  for hedge in ["", "~", ">", "about ", "just over ", "at least ", "as far as ", "a maximum of "] {
    text = "5{link}{hedge}10 mi"
    expect [text, "8{link}{hedge}16 km"].has(to_metric(text))
  }
}

test "an end in words is converted with the other, or keeps it from being converted" {
  (word, result) = each(
    ("five", "8"),
    ("thirteen", "21"),
    ("twenty", "32"),
    ("ninety", "145"),
    ("forty-two", "68"),
    ("a hundred", "160"),
  )
  link = each(" to ", " or ", " to about ")
  expect to_metric("{word}{link}200 mi") == "{result}{link}320 km"
  expect_left_alone(each("{word} to just over 200 mi", "a dozen{link}200 mi"))
  expect_left_alone("a dozen to just over 200 mi")
}

test "a bare number that's linked after a unit keeps the amount from being converted" {
  link = each(" ± ", " +/-", " to ", " to about ", "–", " or ", " x ", " by ")
  for end in ["", ".", ", he said", ")", "\n"] { expect_left_alone("30 yd{link}40{end}") }
  expect_left_alone("from about 5 mi to 10 a day")
  expect_left_alone("between 5 mi and about 10 a day")
}

test "a bare number that says something else doesn't keep an amount from being converted" {
  text = each(
    "5 mi or 10 minutes",
    "5 mi ± 2%",
    "5 mi to 10 Downing Street",
    "5 mi by 2030.",
    "5 mi - 45:10",
    "from its start in 1990 to just over 5 mi",
    "Add 2 to the 5 mi",
    "He was 25 and at least 5 mi from home",
    "- 3\n- 5 mi",
    "I saw two and a 5 mi queue",
    "from 3 to a 5 mi walk",
    "on May 3 and at 5 mi",
    "Day 3 - about 5 mi",
    "10:30 - about 5 mi",
    "CO2 and at least 5 mi",
  )
  expect to_metric(text) == text.replace("a 5 mi", "an 8 km").replace("5 mi", "8 km")
}

test "a bare first end shares the unit across a link's own words, and is refused across others" {
  words = each("as high as", "perhaps")
  expect to_metric("It is 5 to {words} 10 miles.") == "It is 8 to {words} 16 kilometers."
  for link in ["to sometimes", "to a minimum of", "till"] {
    expect_one_unclear("It is 5 {link} 10 miles.", :metric)
  }
}
