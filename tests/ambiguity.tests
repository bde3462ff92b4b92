import ./helpers { expect_left_alone, to_customary, to_metric, with_metric }

test "a word that may be prose is left alone" {
  expect_left_alone(
    each(
      "1 in 5 adults",
      "at 5 in the morning",
      "I put 5 in.",
      "3 in, 2 out",
      "a 2-in-1 cleaner",
      "a 1-in-a-million shot",
      "ranked 5 in high school",
      "The width was 5 in 1990.",
      "Put 2 in pan.",
      "paid 20 pounds",
      "a 5-pound note",
      "500 pounds of his own money",
      "5m viewers",
      "the 21st of May",
      "weighed on the 21st",
      `the "Top 10" high`,
      "the '90s and 80's",
      "3 stone walls",
      "8 Mile Road",
      "Note the width. Let 5 in.",
    )
  )
}

test "none of the words in NOTES.md is converted without context" {
  word = each(
    " in",
    "m",
    " pound",
    " Pounds",
    " stone",
    " st",
    "st",
    " C",
    "C",
    " F",
    "F",
    "\"",
    "”",
    "'",
    "’",
  )
  for number in ["1", "12", "2.5", "1,200", "3/4", "5 to 10", "2 million"] {
    for before in ["", "We got ", "Mind the width. Take ", "(and "] {
      for after in ["", ".", " today", ", long ago", "\n\nwide"] {
        expect_left_alone(before + number + word + after)
      }
    }
  }
}

test "context shows that a word such as in or pounds is a unit" {
  expect to_metric("It's 4 in long and 2 in wide.") == "It's 10 cm long and 5 cm wide."
  expect to_metric("Width: 4 in\n") == "Width: 10 cm\n"
  expect to_metric("2 in of rain; a 9 in pan; 4in") == "5 cm of rain; a 23 cm pan; 10cm"
  expect to_metric(`a 27" screen, 6' tall`) == "a 69 cm screen, 1.8 m tall"
  expect to_metric("She weighed 8 pounds at birth.") == "She weighed 3.6 kilograms at birth."
  expect to_metric("a 12-pound cat; 2 stone lighter") == "a 5.4-kilogram cat; 13 kilograms lighter"
  expect to_customary("30m deep") == "98ft deep"
}

test "an abbreviation's period is part of it, unless it may end the sentence" {
  expect with_metric("Cut 4 in. from it") == "Cut 4 in. (10 cm) from it"
  expect to_metric("Add 8 oz. butter to 2 lb. Stir.") == "Add 230 g butter to 900 g. Stir."
}

test "a code, a sum of money and a cupful aren't converted as something else" {
  expect_left_alone(each("a 4-F classification", "a 5-million-pound deal", "Heat 2 C broth"))
}

test "a hyphen doesn't make a letter a scale" {
  expect_left_alone("{each("a", "the", "his")} 10-{each("C", "F")} {each("form", "bus", "rating")}")
}

test "pounds aren't weight beside a word for money, nor C degrees beside an ingredient" {
  for noun in [
    "deal", "ticket", "bet", "budget", "contract", "loan", "prize", "profit", "investment",
  ] {
    for amount in ["50", "5-million"] { expect_left_alone("a {amount}-pound {noun}") }
    expect_left_alone("5 million pounds of {noun}")
  }

  for food in ["broth", "stock", "cream", "rice", "butter", "juice"] {
    expect_left_alone("Heat 2 C {food}")
    expect_left_alone("Heat 2 C of {food}")
  }
}
