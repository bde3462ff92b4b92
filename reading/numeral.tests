fn number(text: Str) -> Ratio { Ratio.parse(text) else panic("not a number") }

test "a number's digits give its value and its precision" {
  (text, value, step) = each(
    ("0", "0", "1"),
    ("7", "7", "1"),
    ("10", "10", "1"),
    ("100", "100", "10"),
    ("105", "105", "1"),
    ("3,000", "3000", "100"),
    ("1,250,000", "1250000", "10000"),
    ("2.50", "2.5", "0.01"),
    (".5", "0.5", "0.1"),
    ("3/8", "0.375", "1/8"),
    ("2 1/2", "2.5", "0.5"),
    ("2-1/4", "2.25", "0.25"),
    ("1¾", "1.75", "0.25"),
    ("−40", "-40", "1"),
    ("Minus 3", "-3", "1"),
    ("±2", "2", "1"),
    ("half", "0.5", "1/2"),
    ("fifteen-sixteenths", "15/16", "1/16"),
    ("two and a half", "2.5", "1/2"),
    ("2-and-two-thirds", "8/3", "1/3"),
    ("two and ¼", "2.25", "1/4"),
    ("two hundred and three quarters", "200.75", "1/4"),
    ("zero", "0", "1"),
    ("Twenty-Six", "26", "1"),
    ("minus forty", "-40", "1"),
    ("a hundred and five", "105", "1"),
    ("fifteen hundred", "1500", "100"),
    ("two thousand", "2000", "100"),
    ("three million", "3000000", "1000000"),
    ("two hundred million", "200000000", "10000000"),
    ("one million two hundred thousand", "1200000", "100000"),
  )
  numeral = read_numeral("{text} more") else panic("not read")
  expect numeral.size() == text.size
  expect numeral.value().equals(number(value)) and numeral.step.equals(number(step))
}

test "a number ends where its form does" {
  (text, digits) = each(("5.", "5"), ("1,5", "1"), ("1,2345", "1"), ("24/7", "24"), ("1/0", "1"))
  expect read_numeral(text)?.digits == digits
}

test "a number in words ends where another starts" {
  (first, rest) = each(
    ("two hundred", " and three hundred"),
    ("two thousand", " and three thousand"),
    ("a thousand", " and twelve hundred"),
    ("two thousand five hundred", " and three thousand"),
    ("five hundred thousand", " and two million"),
    ("two", " fifteen"),
    ("twenty", " zero"),
    ("twenty", "\n\nfive"),
  )
  expect read_numeral(first + rest)?.size() == first.size
}

test "a lone sign, a padded code or a word such as a isn't a number" {
  expect read_numeral(
    each("", "-", ".", "007", "minus", "minus3", "a", "tent", "a lot", "a third", "eighth")
  ) is none
}
