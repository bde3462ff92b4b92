import ../units/standard

const units = UnitTable(standard.rows())

test "a sentence ends at a blank line, or at a stop before a capital" {
  (first, rest) = each(
    ("It rained. ", "We left."),
    ("Why?\n", "No!"),
    ("A title\r\n \r\n  ", "5 km"),
    ("It took 5 L. ", "Then more."),
    ("It fell. ", "A hundred-mile race began."),
    ("It fell. ", "Minus the wind, 5°C"),
    ("It fell. ", "Minus\n\n5°C"),
  )
  expect first_sentence(first + rest, units) == first
}

test "a sentence doesn't end at a line break, an abbreviation, or a stop before a number" {
  text = each(
    "",
    "One\nTwo",
    "a. b",
    "a.B",
    "Dr. No",
    "the U.S. Army",
    "It fell. 5 more",
    "It fell. Five more",
    "It fell. A hundred more",
    "It fell. Minus .5°C. ",
  )
  expect first_sentence(text, units) == text
}
