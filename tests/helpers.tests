import remeasure { FirstMentionOutcome, Name, Outcome, Placement, System, Table, UnitRow }

pub const units = remeasure.standard_table()

// A unit that the standard table lacks.
pub const furlong = UnitRow {
  quantity: :length,
  system: :customary,
  size: "201.168",
  names: [Name { singular: "furlong", plural: "furlongs" }],
}

pub const with_furlongs = Table(remeasure.standard_rows() + [furlong])

// Turns a generated number into one of the choices.
pub fn pick<T: Copy>(choices: [T], number: Size) -> T { choices[number % choices.size] }

// Every example also checks that a second run changes nothing.
pub fn converted(text: Str, system: System, placement: Placement) -> Text {
  once = remeasure.convert(text, units, system, placement)
  expect remeasure.convert(once, units, system, :parentheses) == once
  expect remeasure.convert(once, units, system, :replace) == once
  once
}

pub fn to_metric(text: Str) -> Text { replaced(text, :metric) }
pub fn to_customary(text: Str) -> Text { replaced(text, :customary) }
pub fn with_metric(text: Str) -> Text { converted(text, :metric, :parentheses) }
pub fn with_customary(text: Str) -> Text { converted(text, :customary, :parentheses) }

fn replaced(text: Str, system: System) -> Text {
  _ = converted(text, system, :parentheses)
  converted(text, system, :replace)
}

pub fn expect_left_alone(text: Str) {
  expect to_metric(text) == text
  expect to_customary(text) == text
}

pub fn outcomes(text: Str, system: System) -> List<Outcome> {
  remeasure.find(text, units, system).map(found => found.outcome)
}

// The outcome of the last measurement in a text.
pub fn last_outcome(text: Str, system: System) -> Outcome {
  remeasure.find(text, units, system).last()?.outcome else panic("no measurement in {text}")
}

pub fn expect_unclear(text: Str, system: System) {
  expect_left_alone(text)
  expect last_outcome(text, system) == :unclear
}

// The text has just one measurement, which is refused as a whole.
pub fn expect_one_unclear(text: Str, system: System) {
  expect_left_alone(text)
  expect outcomes(text, system) == [Outcome.unclear]
}

// This checks a second run too.
pub fn with_first_mentions(text: Str, system: System = :metric) -> Text {
  once = remeasure.convert_first_mentions(text, units, system)
  expect remeasure.convert_first_mentions(once, units, system) == once
  once
}

// Converts the text without its parentheses, expects to get them back, and returns the outcomes.
pub fn expect_first_mentions(
  expected: Str,
  system: System = :metric,
) -> ignorable List<FirstMentionOutcome> {
  text = without_parentheses(expected)
  expect with_first_mentions(text, system) == expected
  remeasure.find_first_mentions(text, units, system).map(found => found.outcome)
}

pub fn without_parentheses(text: Str) -> Text {
  text.split(')').map(piece => piece.cut_text(" (").0).join("")
}
