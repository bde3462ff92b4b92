fn printed(digits: Int, place: Int, style: Style = Style {}) -> Text {
  unsigned(Figure { digits: Integer.from_int(digits), place }, style)
}

test "zeros hold a figure's place" {
  expect printed(16, 2) == "1600" and printed(-16, -3) == "0.016"
  expect printed(0, 2) == "0" and printed(0, -2) == "0.00"
}

test "only decimals lose their zeros, and only the whole part has commas" {
  style = Style { keeps_zeros: false, has_commas: true }
  expect printed(100_000, -2, style) == "1,000"
  expect printed(1_234_056_780, -6, style) == "1,234.05678"
}
