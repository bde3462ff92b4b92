// A number that may have been misread, or read only in part, is never converted.

import ./helpers { expect_unclear, last_outcome, to_metric, with_metric }

test "a pair of amounts isn't a fraction" {
  expect_unclear("Highs of 68/72°F.", :metric)
  expect_unclear("a 50/60 lb bag", :metric)
}

test "no two close amounts with a slash between them are taken for a fraction" {
  (low, rise) = (each(10..=60), each(1, 2, 5, 10))
  expect_unclear("{low}/{low + rise}°F", :metric)
  if low + rise is not 16 | 32 | 64 { expect_unclear("{low}/{low + rise} mph", :metric) }
}

test "a fraction is read at its value or refused, and a ruler's or a recipe's is always read" {
  bottom = each(2..=64)
  for top in 1..bottom {
    outcome = last_outcome("{top}/{bottom} mi", :metric)
    is_usual = top == 1 or (top.gcd(bottom) == 1 and bottom is 3 | 4 | 5 | 8 | 10 | 16 | 32 | 64)
    if is_usual or outcome != :unclear {
      expect outcome is :converted(_)
      expect outcome == last_outcome("{top}\u{2044}{bottom} mi", :metric)
    }
  }
}

test "a half degree, and tenths or thirty-seconds of one unit, are read as fractions" {
  expect to_metric("1/2°F warmer; 2/10 mile; 4/32 inch")
    == "0.28°C warmer; 320 meters; 3.2 millimeters"
  expect to_metric(`4/32" deep`) == "3.2 mm deep"
}

test "an exponent or shared thousands with a dash isn't taken for a plain range" {
  expect_unclear(each("1.5 x 10-3 ft", "2 × 10−6 mi", "5-6,000 ft", "10–15,000 feet"), :metric)
  expect to_metric("5-600,000 ft") == "1.5-183,000 m"
}

test "a fraction after a whole number needn't be reduced" {
  expect with_metric("The buck scored 152 4/8 inches.")
    == "The buck scored 152 4/8 inches (387.4 centimeters)."
  expect with_metric("Go 1 2/10 miles to the gate.")
    == "Go 1 2/10 miles (1.9 kilometers) to the gate."
}

test "an unusual fraction is refused if it's alone or its bottom is large" {
  expect_unclear(each("Buy 2 50/60 lb bags.", "Walk 5/6 mile.", "Set it to 68/72°F."), :metric)
}

test "after a whole number, just fractions up to sixteenths and a ruler's finer ones are added" {
  bottom = each(2..=65)
  for top in 1..bottom {
    is_read = bottom is 2..=16 | 32 | 64 or last_outcome("{top}/{bottom} mi", :metric) != :unclear
    expect last_outcome("7 {top}/{bottom} mi", :metric)
      == if is_read { last_outcome("7 {top}\u{2044}{bottom} mi", :metric) } else { :unclear }
  }
}

test "an unusual fraction is refused in a temperature, or if its whole number is further off" {
  expect_unclear(each("98 4/8°F", "98 3/4°F", "4 and 6/8 lb", "2 to 4/8 lb", "2 x 4/8 ft"), :metric)
}
