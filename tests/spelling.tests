// Writes numbers in words. It shares nothing with the package's reader.

const small = """
  zero one two three four five six seven eight nine ten eleven twelve thirteen fourteen fifteen
  sixteen seventeen eighteen nineteen
  """

const tens = "twenty thirty forty fifty sixty seventy eighty ninety"

const multipliers: List<(Int, Text)> = [
  (1_000_000_000, "billion"),
  (1_000_000, "million"),
  (1000, "thousand"),
  (100, "hundred"),
]

pub fn spell(number: Int, uses_and: Bool = true) -> Text {
  for (size, name) in multipliers {
    if number < size { continue }
    (head, rest) = ("{spell(number / size, uses_and)} {name}", number % size)
    if rest == 0 { return head }
    return "{head}{if uses_and and rest < 100 { " and " } else { " " }}{spell(rest, uses_and)}"
  }

  if number < 20 { return small.words().list()[number] }
  head = tens.words().list()[number / 10 - 2]
  if number % 10 == 0 { head } else { "{head}-{spell(number % 10)}" }
}

// The digits that the same number would be given in.
pub fn in_digits(number: Int) -> Text {
  for (size, name) in multipliers[..2] {
    if number % size == 0 and 0 < number / size < 1000 { return "{number / size} {name}" }
  }

  number.with_commas()
}
