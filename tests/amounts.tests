import remeasure { Finding }
import ./helpers { expect_left_alone, to_customary, to_metric, units, with_metric }

test "a conversion replaces its original, or follows it" {
  expect to_metric("It's about 10 miles.") == "It's about 16 kilometers."
  expect with_metric("It's about 10 miles.") == "It's about 10 miles (16 kilometers)."
}

test "the digits set the precision" {
  expect to_metric("10 mi; 10.0 mi; 10.000 mi") == "16 km; 16.1 km; 16.093 km"
  expect to_metric("100 mi; 101 mi; 3,000 mi") == "160 km; 163 km; 4,800 km"
  expect to_metric("1 mi; 3 mi; 5.0 mi; 10 ft") == "1.6 km; 5 km; 8.0 km; 3 m"
  expect to_metric("½ mile; 2 1/4 cups") == "800 meters; 530 milliliters"
  expect to_metric("1000000000000000000000001 mi") == "1609344000000000000000002 km"
}

test "the unit suits the amount and the writer's unit" {
  expect to_metric("1/4 inch; 4 inches; 2 ft; 30,000 ft")
    == "6.4 millimeters; 10 centimeters; 60 cm; 9,100 m"
  expect to_customary("8,849 m; 5 km; 50 g; 900 g") == "29,032 ft; 3 mi; 1.76 oz; 1 lb 15.7 oz"
  expect to_customary("5 ml; 250 ml; 2 L; 50 L") == "1 tsp; 8.5 fl oz; 2.1 qt; 13.2 gal"
}

test "a result keeps its original's style" {
  expect to_metric("5lb; 5\u{a0}lb; 12′") == "2.3kg; 2.3\u{a0}kg; 3.7 m"
  expect to_metric("a 10-mile hike to the 20 mile mark")
    == "a 16-kilometer hike to the 32 kilometer mark"
  expect to_metric("10 MILES; 10 Square Miles") == "16 KILOMETERS; 26 Square Kilometers"
  expect to_metric("5280 ft; 5,280 ft; −282 ft") == "1609 m; 1,609 m; −86 m"
  expect to_metric("2.47 acres; 2 1/2 acres") == "10,000 square meters; 1 hectare"
  expect with_metric("60\nmiles per\nhour") == "60\nmiles per\nhour (97 kilometers per hour)"
}

test "parts of words, codes and unknown units are left alone" {
  expect_left_alone(
    each(
      "",
      "5 milestones",
      "I-95 miles",
      "v1.2.3 ft",
      "a.com/5ft",
      "$5 lb",
      "1,5 km",
      "12:30 ft",
      "007 ft",
      "5 lb/ft",
      "30 ft-lb",
      "200 lb ft",
      "9 meters squared",
      "32 ft/s²",
      "5 m.p.h.",
      "é5 km",
    )
  )
}

test "find gives each measurement's place and outcome" {
  expect remeasure.find("é 10 mi; 3 kg", units, :metric) == [
    Finding { start: 3, end: 8, outcome: :converted("16 km") },
    Finding { start: 10, end: 14, outcome: :already_in_system },
  ]
  expect remeasure.find("3 kg", units, :other("nautical"))[0].outcome == :no_target_unit
}

test "a word such as million is part of the number" {
  expect to_metric("93 million miles; 1.2 million acres")
    == "150 million kilometers; 500,000 hectares"
  expect to_metric("5 to 10 million mi; 500 to 5 million mi")
    == "8 to 16 million km; 800 to 8 million km"
}

test "a result drops its million where an earlier number would seem to share it" {
  expect to_metric("1,000 to 500 million acres") == "400 to 202,000,000 hectares"
}

test "an article and a singular unit still fit after replacing" {
  expect to_metric("A 5-mile hike, an 8-mile ride") == "An 8-kilometer hike, a 13-kilometer ride"
  expect to_metric("a 7 mile run; a 1 mile walk") == "an 11 kilometer run; a 1.6 kilometer walk"
  expect to_metric("Trail A 5 mi, via 5 mi, than 10 mi") == "Trail A 8 km, via 8 km, than 16 km"
}

test "a number is read whole, or not at all" {
  expect to_metric("2 and 1/2 miles") == "4 kilometers"
  expect to_metric("3 miles and a half") == "5.6 kilometers"
  expect to_metric("five feet 10 inches") == "1.78 meters"
  expect_left_alone(
    each(
      "12 500 mi",
      "3 miles and a quarter",
      "In 2019 miles of beach closed",
      "2 - 8 oz cans",
      "https://example.com/?w=10ft",
    )
  )
}

test "the size of a cup is converted" { expect to_customary("a 350 ml cup") == "a 12 fl oz cup" }

test "a thing that's named like a unit is measured as any other is" {
  size = each("350 ml", "16-fluid-ounce", "100 ft", "1/2-acre", "500 sq ft", "5 kg", "2-ton")
  for thing in ["cup", "Cups", "pint", "yard", "yards", "stone"] {
    (text, model) = ("the {size} {thing}", "the {size} thing")
    expect to_metric(text) == to_metric(model).replace("thing", thing)
    expect to_customary(text) == to_customary(model).replace("thing", thing)
  }
}
