import remeasure { Placement, System }

pub const units = remeasure.standard_table()

pub fn converted(text: Str, system: System, placement: Placement) -> Text {
  remeasure.convert(text, units, system, placement)
}

pub fn to_metric(text: Str) -> Text { converted(text, :metric, :replace) }
pub fn to_customary(text: Str) -> Text { converted(text, :customary, :replace) }
pub fn with_metric(text: Str) -> Text { converted(text, :metric, :parentheses) }

pub fn expect_left_alone(text: Str) {
  expect to_metric(text) == text
  expect to_customary(text) == text
}
