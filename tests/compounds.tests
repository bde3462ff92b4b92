import ./helpers {
  expect_left_alone, expect_one_unclear, last_outcome, to_customary, to_metric, with_metric,
}

test "a compound is one amount, as precise as its last part" {
  expect to_metric(each("5 ft 10 in", "5 ft. 10 in", "5 ft, 10 in", `5'10"`, `5' - 10"`, "5 ft 10"))
    == "1.78 m"
  expect to_metric(each("5 feet and 10 inches", "5 foot 10")) == "1.78 meters"
  expect to_metric("a 5-foot-11-inch man; 5ft10½in") == "a 1.80-meter man; 1.79m"
  expect to_metric("7 lb 8 oz; 11 st 4 lb; 26 miles 385 yards")
    == "3.40 kg; 71.7 kg; 42.195 kilometers"
  expect with_metric("2 yd 1 ft 6 in") == "2 yd 1 ft 6 in (2.29 m)"
}

test "the unit of a compound's last part may be left out" {
  expect with_metric("6 ft 2 in his socks") == "6 ft 2 (1.88 m) in his socks"
  expect to_metric("a 6-foot-2 guard") == "a 1.88-meter guard"
}

test "compounds make ranges and dimensions" {
  expect to_metric(each("5 ft 10 in–5 ft 11 in", "5 ft 10–11 in")) == "1.78 m–1.80 m"
  expect to_metric(`10'6" x 12'`) == "3.20 m x 3.7 m"
  expect to_metric("5 ft 10 x 8 in; 5 ft 10 to 80 in") == "1.78 m x 0.2 m; 178 cm to 203 cm"
}

test "a range of heights is never turned around" {
  (low, high) = (each(0..=11), each(1..=13))
  if low >= high { return }
  for link in ["–", " to ", " or ", " and "] {
    text = "between 5 ft {low}{link}{high} in tall"
    if high < 12 and link != " and " {
      (first, second) = (to_metric("5 ft {low} in"), to_metric("5 ft {high} in"))
      expect to_metric(text) == "between {first}{link}{second} tall"
    } else if link != " or " {
      expect_left_alone(text)
      expect last_outcome(text, :metric) == :unclear
    }
  }
}

test "a count, an ordinal or too large an amount is no part of a compound" {
  expect to_metric("lift 5 lb 8-10 times") == "lift 2.3 kg 8-10 times"
  expect to_metric("the 1st 5 lb") == "the 1st 2.3 kg"
  expect to_metric("1 lb 20 oz") == "450 g 570 g"
  expect to_metric("At 6 feet, 1 in 5 fell.") == "At 1.8 meters, 1 in 5 fell."
}

test "a compound with a conversion is left alone" {
  expect_left_alone(each("5 ft 10 in (178 cm)", `1.78 m / 5'10"`))
}

test "a result is a compound where a writer would use one" {
  expect to_customary("1.78 m; 3.5 kg; 1.80 m") == "5 ft 10 in; 7 lb 11 oz; 5 ft 11 in"
  expect to_customary("1.83 meters; 1.55 meters") == "6 feet 0 inches; 5 feet 1 inch"
  expect to_customary("a 1.78-meter man") == "a 5-foot-10-inch man"
  expect to_customary("2 m; 25.5 m; 1.6–1.8 m; -1.5 m") == "6.6 ft; 83.7 ft; 5.2–5.9 ft; -4.9 ft"
}

test "a range of weights is read as a range of heights is" {
  expect to_metric("7 lb 8-10 oz") == "3.40 kg-3.46 kg"
}

test "any compound's range means the same with its larger part written once, or is refused" {
  (major, minor, limit) =
    each(("7 lb", "oz", 16), ("11 st", "lb", 14), ("12 ft", "in", 12), ("5 ft", "in", 12))
  link = each("-", "–", " to ", " or ")
  for low in 0..limit - 1 {
    (first, second) = ("{major} {low} {minor}", "{major} {low + 1} {minor}")
    expect to_metric("{major} {low}{link}{low + 1} {minor}") == to_metric(first + link + second)
    expect_left_alone("{major} {low}{link}{limit} {minor}")
    expect_left_alone("between {major} {low} and {low + 1} {minor}")
  }
}

test "a compound's larger part isn't converted without the rest" {
  expect_left_alone(each("He is 1 m 80 tall.", "3 m 4", "It weighs 2 kg 500.", "5 ft 6-10"))
  expect to_customary("Run 50 m 4 times") == "Run 164 ft 4 times"
}

test "an area or a latitude isn't a height" {
  expect_left_alone(each("a house of 1,200 ft2.", "40° 5′ 10\u{2033} N"))
}

test "a flat exponent is never a compound's last part" {
  (amount, power) = (each("5 ft", "12ft", "1,200 ft", "3 yd", "2 to 5 ft"), each(2, 3))
  for end in ["", ".", ", or so", " of soil", " in all"] {
    expect_left_alone("{amount}{power}{end}")
  }

  expect to_metric("5ft{power}") == to_metric("5ft {power}in")
}

test "a count of times is never a compound's last part" {
  count = each("3 times", "2 or 3 times", "2-3 times", "2 to 3 times")
  expect to_metric("He fell 6 ft {count}") == "He fell 1.8 m {count}"
  expect to_metric("He fell 6 foot {count}").ends_with(count)
}

test "the minutes and seconds of an angle are never lengths" {
  (minute, second) = each(("′", "\u{2033}"), ("'", "\""), ("’", "”"))
  (gap, later_gap) = (each("", " ", "\u{a0}"), each("", " "))
  for seconds in ["", "10{second}", "46.5{second}", "05{second}"] {
    for minutes in ["5", "05", "26.3"] {
      expect_left_alone("altitude 40°{gap}{minutes}{minute}{later_gap}{seconds} high")
    }
  }

  expect to_metric("a 90° 2{second} pipe, 5 ft long").ends_with("1.5 m long")
}

test "a range from a compound doesn't lose its larger part" {
  expect_one_unclear("He is 5 ft 10 in to 11 in tall.", :metric)
  expect_one_unclear("The baby weighed 7 lb 8 oz to 10 oz.", :metric)
}

test "a range whose end can't go on from a compound's last part is converted" {
  expect with_metric("He is 5 ft 10 in to 6 ft tall.")
    == "He is 5 ft 10 in to 6 ft (1.78 m to 1.83 m) tall."
  expect with_metric("It grew from 1 ft 2 in to 20 in.")
    == "It grew from 1 ft 2 in to 20 in (36 cm to 51 cm)."
  expect with_metric("Cut it from 5 ft 10 in to 8 in.")
    == "Cut it from 5 ft 10 in to 8 in (1.78 m to 0.2 m)."
}

test "an end that may share the compound's larger part is refused, and any other is converted" {
  (major, minor, limit) = each(
    ("5 ft ", " in", 12),
    ("5'", "\"", 12),
    ("7 pounds, ", " ounces", 16),
    ("11 st ", " lb", 14),
    ("2 gal ", " qt", 4),
  )
  link = each(" to ", "-", "–", " - ", " up to ", " to about ", " and ")
  for low in 0..limit {
    for high in [0, low, low + 1, limit - 1, limit, limit + 1] {
      text = "between {major}{low}{minor}{link}{high}{minor}."
      if low < high < limit {
        expect_one_unclear(text, :metric)
      } else {
        expect last_outcome(text, :metric) is :converted(_)
      }
    }
  }
}

test "an end that may share a compound's larger part is refused in any system, digits or series" {
  expect_one_unclear(each("1 m 80 cm to 90 cm", "2 kg 500 g to 500.5 g"), :customary)
  expect_one_unclear(
    each(
      "5 ft 10 in to 10½ in",
      "5 ft 9 in to 10 or 11 in",
      "5 ft 9 to 10 or 11 in",
      "5 ft 10 in to 11 in x 3 ft",
      "3 ft x 5 ft 10 in to 11 in",
      "2 yd 1 ft 6 in to 8 in",
    ),
    :metric,
  )
}

test "a dimension or a tolerance doesn't share a compound's larger part" {
  link = each(" x ", " ± ")
  expect to_metric("5 ft 2 in{link}4 in") == "1.57 m{link}0.1 m"
}
