// "A foot" is one foot where it's an end of a range.

import remeasure { Outcome, Placement, System }
import ../numbers/ratio { Ratio }
import ./helpers {
  converted, expect_left_alone, expect_one_unclear, last_outcome, outcomes, pick, to_customary,
  to_metric, units, with_furlongs, with_metric,
}
import ./model { Model, Number, Stated, read_back }

test "a range with an a for one end is converted whole" {
  (range, result) = each(
    ("six inches to a foot", "15 centimeters to 30 centimeters"),
    ("half an inch to an inch", "1.3 centimeters to 2.5 centimeters"),
    ("a foot to 18 inches", "30 centimeters to 46 centimeters"),
    ("8 inches to more than a foot", "20 centimeters to more than 30 centimeters"),
  )
  expect with_metric("Expect {range} of snow.") == "Expect {range} ({result}) of snow."
  expect to_metric("Expect {range} of snow.") == "Expect {result} of snow."
}

test "replacing removes the a of a range's end" {
  expect to_metric("Expect between half an inch and an inch of rain.")
    == "Expect between 1.3 centimeters and 2.5 centimeters of rain."
  expect to_metric("Add a cup to a cup and a half of stock.")
    == "Add 240 milliliters to 350 milliliters of stock."
  expect to_metric("It fell from 18 inches to a foot.")
    == "It fell from 46 centimeters to 30 centimeters."
  expect to_customary("Waves of half a meter to a meter are expected.")
    == "Waves of 1.6 feet to 3.3 feet are expected."
}

test "the writer's own conversion of a range with an a is kept" {
  text = "Expect six inches to a foot (15 to 30 centimeters) of snow."
  expect_left_alone(text)
  expect outcomes(text, :metric) == [Outcome.already_converted, Outcome.already_converted]
}

test "an a is no number if the amounts are equal, far apart or of different quantities" {
  (head, amount, result, tail) = each(
    ("Add", "two tablespoons", "30 milliliters", "to a gallon of water."),
    ("It is", "2 miles", "3.2 kilometers", "to a foot bridge."),
    ("There are", "12 inches", "30 centimeters", "to a foot."),
    ("There are", "3 feet", "90 centimeters", "to a yard."),
    ("Walk", "two miles", "3.2 kilometers", "to a cup final."),
  )
  expect with_metric("{head} {amount} {tail}") == "{head} {amount} ({result}) {tail}"
  expect to_metric("{head} {amount} {tail}") == "{head} {result} {tail}"
}

test "an a is no number without a measurement to join" {
  text = each("Have a cup of tea.", "It is an inch to a foot deep.", "Walk a mile to 3 shops.")
  expect_left_alone(text)
  expect outcomes(text, :metric).is_empty()
}

test "an a that ends a range is read wherever the word one would be" {
  text = each(
    "EXPECT SIX INCHES TO A FOOT OF SNOW.",
    "Expect six inches up to a\nfoot of snow.",
    "Expect a foot to 18 or 20 inches.",
    "Expect 5 ft 10 in to a yard.",
    "Expect 6 inches to a foot 2 inches.",
    "It went from minus a foot to 2 feet.",
    "Expect an inch to a foot to 18 inches to a yard to a meter.",
    "Lose 5 lb to a stone.",
    "Use a foot to 18 in pipe.",
  )
  var model: Text = text
  for (article, one) in [
    (" a ", " one "),
    (" an ", " one "),
    (" A ", " ONE "),
    (" a\n", " one\n"),
  ] {
    model = model.replace(article, one)
  }

  expect outcomes(text, :metric) == outcomes(model, :metric)
}

test "an a is no number before a symbol or a plural, or after a link other than to" {
  other = each(
    "to a-foot",
    "to a ft",
    "to a feet",
    "to the foot",
    "through a foot",
    "and a foot",
    "or a foot",
    "by a foot",
    "- a foot",
    "of snow to a foot",
  )
  expect to_metric("It is 6 inches {other} deep.") == "It is 15 centimeters {other} deep."
}

test "an a isn't taken from a fraction that it's part of" {
  expect_one_unclear(each("1/2 a mile to 2 miles", "a fifth of a mile to 2 miles"), :metric)
}

test "a sentence that opens with an a joins the one before only if that's a range's end" {
  expect last_outcome("Warming is real. A foot to 18 inches fell at 2°C.", :customary) == :unclear
  expect last_outcome("Warming is real. A foot bridge fell at 2°C.", :customary) is :converted(_)
}

test "an a ends a range in a caller's units too" {
  expect remeasure.convert("a furlong to 300 yards", with_furlongs, :metric, :replace)
    == "200 meters to 270 meters"
}

fn is_extent(unit: Model) -> Bool { unit.quantity is :length | :area | :volume | :mass }

// This is the rule in README.md, for a whole number beside one of a unit.
fn is_range(number: Number, own: Model, unit: Model) -> Bool {
  if own.quantity != unit.quantity or not is_extent(unit) { return false }
  ratio = Stated { number, unit: own }.value_in(unit)
  exact = Stated { number: Number.near(Ratio(1), 0), unit }.value_in(own)
  error = exact.minus(number.value).abs()
  zeros = number.text.size - number.text.trim_end_chars("0").size
  is_rounded = own.system != unit.system
    and not Ratio.power_of_ten(zeros).is_below(error.times(Ratio(2)))
    and not exact.is_below(error.times(Ratio(20)))
  not (error.sign() == 0 or is_rounded or is_far(ratio))
}

fn is_far(ratio: Ratio) -> Bool { ratio.is_below(Ratio(1, 20)) or Ratio(20).is_below(ratio) }

// An amount may be too far from one of the unit, and its result not. A second run would take that
// for a range, so it can't be converted.
fn is_rounded_into_range(text: Str, amount: Stated, unit: Model, system: System) -> Bool {
  if amount.unit.quantity != unit.quantity or not is_extent(unit) or unit.system == system {
    return false
  }

  if not is_far(amount.value_in(unit)) { return false }
  [found] = remeasure.find(text, units, system) else return false
  :converted(result) = found.outcome else return false
  printed = read_back(result)
  rounded = Stated { number: Number.near(printed.value, 9), unit: printed.unit }
  not is_far(rounded.value_in(unit))
}

fn name_of(unit: Model) -> Text {
  if unit == :psi { "pound per square inch" } else { unit.name.replace("_", " ") }
}

// The # is the measurement, and the @ is the end that may have an "a".
const frames: List<Text> = [
  "Expect # to @ of it.",
  "Expect @ to # of it.",
  "Expect # to over @ of it.",
  "Expect @ to nearly # of it.",
  "It fell from # down to @ of it.",
  "Expect between # and @ of it.",
  "Expect between @ and more than # of it.",
  "It was late. @ to # of it fell.",
]

fn expect_rule_holds(frame: Str, number: Number, own: Model, unit: Model, system: System) {
  // The word "in" would need context.
  other = "{number.text} {if own is :inch { "\u{2033}" } else { own.symbol }}"
  opens = frame.contains(". @")
  (a, one, the) = if opens { ("An", "One", "The") } else { ("a", "one", "the") }
  template = frame.replace("#", other).replace("@", "@ {name_of(unit)}")
  text = template.replace("@", a)
  stand_in = if is_range(number, own, unit) { one } else { the }
  model = template.replace("@", stand_in)

  if is_rounded_into_range(model, Stated { number, unit: own }, unit, system) {
    expect outcomes(text, system) == [Outcome.unstable]
    return
  }

  for placement in Placement.all {
    expected = converted(model, system, placement).replace(" {stand_in} ", " {a} ")
    expect (text, converted(text, system, placement)) == (text, expected)
  }
}

test "an a gives what one does in any range, and is no number beside any other amount" (
  count: u8,
  choice: u8,
) {
  frame = pick(frames, choice)
  for unit in Model.all {
    relatives = Model.all.filter(other => other.quantity == unit.quantity) + [Model.cup]
    own = pick(relatives, Int(choice) / frames.size)
    expect_rule_holds(frame, Number.near(Ratio(Int(count)), 0), own, unit, own.other_system())
  }
}

test "the rule on an a holds for equal amounts, and on both sides of each limit" {
  (frame, share) = (each(frames[..2]), each(Ratio(1, 20), Ratio(1), Ratio(20)))
  for unit in Model.all.filter(is_extent) {
    for own in Model.all.filter(other => other.quantity == unit.quantity) {
      exact = Stated { number: Number.near(share, 2), unit }.value_in(own)
      if Ratio(1000).is_below(exact) { continue }
      for offset in -1..=1 {
        number = Number.near(exact.plus(Ratio(offset)).abs(), 0)
        expect_rule_holds(frame, number, own, unit, own.other_system())
      }
    }
  }
}
