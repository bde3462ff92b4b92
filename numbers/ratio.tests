test "decimals and quotients are read exactly" {
  (text, top, bottom) = each(("0.3048", 381, 1250), ("-40", -40, 1), (".5", 1, 2), ("1/3.6", 5, 18))
  expect Ratio.parse(text) is some(ratio) and ratio.equals(Ratio(top, bottom))
}

test "text that's neither a decimal nor a quotient is refused" {
  expect Ratio.parse(each("", ".", "1/0", "1/-2", "1/2/3", "1.2.3", ".-5", "1e3", " 1")) is none
}

test "a half is rounded away from zero" {
  (tenths, nearest) = each((24, 2), (25, 3), (-24, -2), (-25, -3))
  expect Ratio(tenths, 10).nearest().to_int() == nearest
}

expect Ratio.power_of_ten(3).equals(Ratio(1000))
expect Ratio.power_of_ten(-2).equals(Ratio(1, 100))
