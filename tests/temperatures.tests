import remeasure
import ./helpers {
  expect_left_alone, expect_one_unclear, to_customary, to_metric, units, with_customary,
  with_metric,
}

test "a temperature is converted with its scale's zero" {
  text = each(
    "It was 50°F.",
    "rose to 50°F",
    "warmed up to 50°F",
    "fell below 50°F",
    "50°F or higher",
    "a high of 50°F",
    "a cool 50°F",
    "Prices rose. 50°F is mild.",
    "The drop brought a low of 50°F",
    "50°F above the clouds",
    "followed by 50°F",
    "at 50°F increase the flow",
    "it hits 50°F more often",
    "at a lower temperature (50°F)",
    "Fall: 50°F",
    "a 50°F lower limit",
    "The difference is that it was 50°F",
    "Keep it cool (50°F).",
    "a 50°F temperature reading",
    "it hit 50°F more than once",
    "water temperature 50°F",
    "at a lower temperature 50°F",
  )
  expect to_metric(text) == text.replace("50°F", "10°C")
}

test "a change is converted without its scale's zero" {
  text = each(
    "9°F warmer",
    "9°F colder the next day",
    "rose 9°F",
    "fell by about 9°F",
    "dropped as much as 9°F",
    "by up to 9°F",
    "an increase of 9°F",
    "a 9°F drop",
    "a rise in sea temperature of 9°F",
    "9°F above the long-term average",
    "9°F below freezing",
    "within 9°F",
    "Difference: 9°F",
    "Lower the oven temperature 9°F.",
    "The difference between day and night is 9°F",
    "9°F of warming",
    "9°F per hour",
    "±9°F",
    "a 9°F temperature swing",
    "a fall in temperature of 9°F",
  )
  expect to_metric(text) == text.replace("9°F", "5°C")
}

test "one phrase can hold both a change and a temperature" {
  expect to_metric("rose 9°F to 68°F") == "rose 5°C to 20°C"
  expect to_metric("rose from 50°F to 68°F") == "rose from 10°C to 20°C"
  expect to_metric("rose by 9 to 18°F") == "rose by 5 to 10°C"
  expect to_metric("68 ± 9°F") == "20 ± 5°C"
  expect to_metric("68°F, plus or minus 9°F") == "20°C, plus or minus 5°C"
}

test "a tolerance is a change, whatever leads to it" {
  lead = each("accuracy", "the error rose", "it varies by", "it was", "a margin of")
  expect to_metric("{lead} ±1°F to ±9°F") == "{lead} ±0.56°C to ±5°C"
  expect to_metric("{lead} ±9°F to ±18°F") == "{lead} ±5°C to ±10°C"
}

test "what could be a temperature or a change is left alone, and reported" {
  text = each(
    "rose 2°F to 4°F",
    "climbed over 10°F",
    "10°F below zero",
    "20°F below.",
    "may rise up to 9°F",
  )
  expect_left_alone(text)
  expect remeasure.find(text, units, :metric)[0].outcome == :unclear
}

test "temperatures keep their style and precision" {
  expect to_customary("100°C; 37.0 °C; −40°C; +5°C") == "212°F; 98.6 °F; −40°F; +41°F"
  expect to_customary("minus 5 degrees Celsius; 20 Celsius")
    == "23 degrees Fahrenheit; 68 degrees Fahrenheit"
  expect to_metric("Bake at 350F, then 400° F.") == "Bake at 177°C, then 204°C."
  expect to_metric("14–23°F") == "-10 to -5°C"
  expect with_metric("50°–68°F") == "50°–68°F (10–20°C)"
}

test "degrees need a scale, and a bare letter needs context" {
  expect_left_alone(
    each(
      "a 90 degree turn",
      "70° out",
      "seat 12F",
      "apartment 4 C",
      "350°F/180°C",
      "the oven in flat 4C",
    )
  )
}

test "a tolerance isn't converted as a temperature for a space or a second end" {
  expect to_customary("It's good to ± 2°C.") == "It's good to ± 3.6°F."
  expect_left_alone("It's good to ±1-2°C.")
}

test "every way to write a tolerance gives a change, or is left alone" {
  sign = each("±", "± ", "±\u{a0}", "+/-", "+/- ", "+/−", "+-", "+- ", "plus or minus ")
  for (lead, result) in [
    ("to ", "to "),
    ("68 ", "20 "),
    ("68°F (", "20°C ("),
    ("68°F, ", "20°C, "),
  ] {
    expect to_metric("{lead}{sign}9°F") == "{result}{sign}5°C"
    for range in ["9-18°F", "9 to 18°F", "9 or 18°F", "9°F–18°F"] {
      expect to_metric("{lead}{sign}{range}").ends_with(sign + range)
    }
  }

  expect to_metric("68 {sign}9 to 86 {sign}9°F") == "20 {sign}5 to 30 {sign}5°C"
  expect to_metric("68 {sign}9°F to 86°F") == "20 {sign}5°C to 30°C"
}

test "a tolerance's sign may touch both numbers" {
  sign = each("±", "+/-", "+/−", "+-")
  expect to_metric("68{sign}9°F") == "20{sign}5°C"
}

test "the second end of a range keeps its minus sign" {
  expect to_customary("Lows of -10–-5°C") == "Lows of 14–23°F"
}

test "a temperature below zero is never converted as one above it" {
  lead = each("", "-30–", "−30°C–", "-30-", "-30°C-", "-30 -", "-30 to", "-30°C/", "-30—", "-30~")
  for sign in ["-", "−"] { expect not to_customary("{lead}{sign}20°C").contains("68") }
  expect_left_alone(each("It was − 20°C", "minus about 20°C", "It was 20°C below and windy"))
}

test "a sign is read after a dash or a slash" {
  expect to_customary("−30°C–−20°C; -30°C/-20°C") == "−22°F to −4°F; -22°F/-4°F"
  expect_left_alone("14°F/-10°C")
}

test "a range whose spoken minus may cover both ends is refused" {
  expect_one_unclear("It was minus 10-15°C.", :customary)
  expect_one_unclear("It was negative 10°F–15°F.", :metric)
}

test "a range may still cross zero" {
  expect with_customary("Rated for -20–60°C.") == "Rated for -20–60°C (-4–140°F)."
  expect with_customary("It ranged from minus 10 to 15°C.")
    == "It ranged from minus 10 to 15°C (14 to 59°F)."
}

test "an end that a spoken sign may cover is never converted as one above zero" {
  sign = each("minus ", "Minus ", "MINUS ", "negative ", "Negative\u{a0}", "minus\n")
  dash = each("-", "–", "—", " - ", " – ", "~")
  for first in ["10", "10°", "10°C", "10 degrees", "0.5", "20"] {
    for second in ["15°C", "15 degrees Celsius", "15 or 20°C"] {
      expect_one_unclear("It was {sign}{first}{dash}{second}.", :customary)
    }
  }

  expect_one_unclear("It was 5 or {sign}10{dash}15°C.", :customary)
}

test "after a spoken minus, an end with its own sign is converted, as is any other quantity" {
  sign = each("minus ", "negative ")
  expect to_customary("{sign}10–+15°C") == "14 to +59°F"
  expect to_customary("{sign}10 – {sign}15°C") == "14 – 5°F"
  expect to_customary("{sign}10-15 m") == "{sign}33-49 ft"
}
