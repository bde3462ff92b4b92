// A list is converted whole or not at all.

import remeasure { Finding }
import ./helpers { expect_left_alone, expect_one_unclear, pick, to_metric, units }

test "a list that can't be read whole is refused" {
  expect_one_unclear(
    each(
      "The highs were 75, 68 and 72°F.",
      "Choose 100, 50 or 25 miles.",
      "Choose 5, 10, 15, 20 miles.",
    ),
    :metric,
  )
}

test "a list that rises to an and or an or is converted" {
  expect to_metric("Choose 25, 50 or 100 miles.") == "Choose 40, 80 or 160 kilometers."
}

test "a list that shares a word such as million is converted, in any order" {
  expect to_metric("1, 1 and 1 million gallons") == "3.8, 3.8 and 3.8 million liters"
  expect to_metric("75, 68 and 72 million gallons") == "284, 257 and 273 million liters"
}

test "a date makes no list" {
  expect to_metric("On August 5, 2020, 500 acres burned.")
    == "On August 5, 2020, 202 hectares burned."
}

type Item = Int where 1 <= it <= 300
type Items = List<Item> where 3 <= it.size <= 6

const last_links: List<Text> = [", ", " and ", ", and ", " or ", ", or ", ",\n"]
const endings: List<Text> = [" miles", "°F", " lb", "-acre plots", " gallons"]

// None of these is part of a list that follows it.
const leads: List<Text> = [
  "Choose ",
  "Highs: ",
  "On Jan. 5, ",
  "On August 5, 2020, ",
  "In late 2019, ",
  "On day 400, ",
  "It is 5 kg, ",
]

test "any list is one finding, which is converted if it rises to an and or an or, or else refused" (
  drawn: Items,
  is_sorted: Bool,
  choices: [u8; 2],
) {
  items = if is_sorted { drawn.sorted() } else { drawn }
  head = items[..items.size - 1]
  lead = pick(leads, choices[0])
  for link in last_links {
    list = "{head.map(item => "{item}").join(", ")}{link}{items[head.size]}"
    ending = pick(endings, choices[1])
    text = "{lead}{list}{ending}."
    found = remeasure.find(text, units, :metric).last() else panic("no measurement in {text}")
    expect found.start == lead.size

    rises = head.is_sorted() and Set.of(head).size == head.size
    if rises and link.trim() != "," {
      expect found.outcome is :converted(_)
    } else {
      expect found.outcome == :unclear and to_metric(text) == text
    }
  }
}

test "a refused list's numbers may be in any form" {
  expect_one_unclear(
    each(
      "ten, five or two miles",
      "half, 1 or 2 cups",
      "2, a quarter and 3 cups",
      "1/2, 1/4, 1/8 inch",
      "75°, 68° and 72°F",
      "-5, -10 and -2°F",
      "5-, 10-, 15-mile races",
      "2000, 1500 or 1000 feet",
      "100, 50 or about 25 miles",
      "100, 50 or 20-25 miles",
      "highs:75, 68 and 72°F",
      "They weigh 30, 20 and 10 pounds.",
    ),
    :metric,
  )
}

test "two numbers make no list, and nor does a number that's plainly something else" {
  (lead, rest) = each(
    ("Of the 12, ", "20 miles"),
    ("Of the 12, ", "5 to 10 miles"),
    ("Day 30, 20, ", "10 miles"),
    ("For $50, ", "5 or 10 miles"),
    ("On I-95, ", "5 or 10 miles"),
    ("At 10:30, ", "5 or 10 miles"),
    ("On 12/25/2020, ", "5 or 10 miles"),
    ("On 2020-08-15, ", "5 or 10 miles"),
    ("At 45°, ", "5 or 10 miles"),
    ("In the third quarter, ", "5 or 10 tons"),
    ("To no one, ", "5 or 10 miles"),
  )
  expect to_metric(lead + rest) == lead + to_metric(rest)
}

test "a list that the writer converted is left as that" {
  text = "75, 68 and 72°F (24, 20 and 22°C)"
  expect_left_alone(text)
  expect remeasure.find(text, units, :metric).all(found => found.outcome == :already_converted)
}

test "a refused list is one finding, even if it's also a total or is tied to a date" {
  (lead, list, end) = each(
    ("They paved 40 of the ", "300, 150 or 200 miles", "."),
    ("Jan 3-", "40, 30 or 20 inches", ""),
  )
  text = lead + list + end
  expect_left_alone(text)
  expect remeasure.find(text, units, :metric)
    == [Finding { start: lead.size, end: lead.size + list.size, outcome: :unclear }]
}
