// Words such as "just over" part a range's ends, but they're still converted together.

import remeasure { Outcome }
import ../numbers/ratio { Ratio }
import ./helpers { converted, to_customary, to_metric, units, with_metric }
import ./model { Model, Number, Stated, expect_close, read_back }

test "each end gets its own conversion, as with one" {
  words = each("just over", "well over", "at least", "a little more than", "close to", "**nearly**")
  expect with_metric("Expect 8 inches to {words} a foot of snow.")
    == "Expect 8 inches (20 centimeters) to {words} a foot (30 centimeters) of snow."
  expect to_metric("It was late. A foot to {words} 18 inches fell.")
    == "It was late. 30 centimeters to {words} 46 centimeters fell."
  expect to_metric("Expect between about 8 inches and {words} a foot.")
    == "Expect between about 20 centimeters and {words} 30 centimeters."
}

test "the ends share a unit, and keep their order" {
  expect to_metric("half a mile to just over a mile")
    == "0.8 kilometers to just over 1.6 kilometers"
  expect to_metric("11.9 inches to just under a foot")
    == "30.2 centimeters to just under 30.5 centimeters"
  expect to_metric("10 cm to just over a foot") == "10 cm to just over 30 centimeters"
}

test "neither end is converted without the other" {
  (text, first, second) = each(
    ("a foot to just over two feet.", Outcome.may_be_prose, Outcome.may_be_prose),
    ("two point five inches to just over a foot", Outcome.unclear, Outcome.unclear),
    ("800 meters to just over a mile", Outcome.already_in_system, Outcome.unclear),
    (
      "8 inches to just over a foot (20 to 30 cm)",
      Outcome.already_converted,
      Outcome.already_converted,
    ),
  )
  expect to_metric(text) == text
  expect remeasure.find(text, units, :metric).map(found => found.outcome)[..2] == [first, second]
}

test "any such range keeps one unit, its precision and its order" (
  hundredths: u16,
  is_first: Bool,
) {
  value = Ratio(Int(hundredths) % 1996 + 5, 100)
  if value.equals(Ratio(1)) { return }
  for unit in Model.all {
    if unit.quantity is not :length | :area | :volume | :mass or unit is :pound | :stone {
      continue
    }

    (name, system) = (unit.name.replace("_", " "), unit.other_system())
    one = Stated { number: Number.near(Ratio(1), 0), unit }
    other = Stated { number: Number.near(value, 2), unit }
    (article, amount) = ("a {name}", "{other.number.text} {name}")
    text = if is_first {
      "{article} to just over {amount}"
    } else {
      "{amount} to just over {article}"
    }

    [left, right] = converted(text, system, :replace).split_text(" to just over ").map(read_back)
      else panic("{text}")
    (of_one, of_other) = if is_first { (left, right) } else { (right, left) }
    expect of_one.unit == of_other.unit and of_one.unit.system == system
    expect_close(of_one, one)
    expect_close(of_other, other)
    expect of_other.value.minus(of_one.value).sign() == value.minus(Ratio(1)).sign()
  }
}

test "ends that each have a number share a unit too" {
  expect with_metric("It is from 0.5 miles to just over 1 mile.")
    == "It is from 0.5 miles (0.8 kilometers) to just over 1 mile (1.6 kilometers)."
  expect to_metric("From 6 inches to a maximum of 4 feet.")
    == "From 0.15 meters to a maximum of 1.2 meters."
}

test "and they don't cross" {
  expect to_customary("Stages run from 98 km to just over 100 km.")
    == "Stages run from 61 mi to just over 62 mi."
}

test "a change and the temperature that it led to are no range" {
  expect to_metric("It rose 9°F to just over 68°F.") == "It rose 5°C to just over 20°C."
}
