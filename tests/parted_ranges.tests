// Words such as "just over" part a range's ends, but they're still converted together.

import remeasure { Outcome, System }
import ../numbers/ratio { Ratio }
import ./helpers {
  converted, expect_left_alone, expect_one_unclear, outcomes, pick, to_customary, to_metric, units,
  with_metric,
}
import ./model { Drawn, Model, Number, Stated, Written, expect_close, read_back }

test "each end of a parted range gets its own conversion, even if it's a foot" {
  words = each("just over", "well over", "at least", "a little more than", "close to", "**nearly**")
  expect with_metric("Expect 8 inches to {words} a foot of snow.")
    == "Expect 8 inches (20 centimeters) to {words} a foot (30 centimeters) of snow."
  expect to_metric("It was late. A foot to {words} 18 inches fell.")
    == "It was late. 30 centimeters to {words} 46 centimeters fell."
  expect to_metric("Expect between about 8 inches and {words} a foot.")
    == "Expect between about 20 centimeters and {words} 30 centimeters."
}

test "the ends of a parted range with an a share a unit, and keep their order" {
  expect to_metric("half a mile to just over a mile")
    == "0.8 kilometers to just over 1.6 kilometers"
  expect to_metric("11.9 inches to just under a foot")
    == "30.2 centimeters to just under 30.5 centimeters"
  expect to_metric("10 cm to just over a foot") == "10 cm to just over 30 centimeters"
}

test "neither end of a parted range with an a is converted without the other" {
  (text, first, second) = each(
    ("a foot to just over two feet.", Outcome.may_be_prose, Outcome.may_be_prose),
    ("two point five inches to just over a foot", Outcome.unclear, Outcome.unclear),
    ("800 meters to just over a mile", Outcome.already_in_system, Outcome.unclear),
    (
      "8 inches to just over a foot (20 to 30 cm)",
      Outcome.already_converted,
      Outcome.already_converted,
    ),
  )
  expect to_metric(text) == text
  expect outcomes(text, :metric)[..2] == [first, second]
}

test "any parted range with an a keeps one unit, its precision and its order" (
  hundredths: u16,
  is_first: Bool,
) {
  value = Ratio(Int(hundredths) % 1996 + 5, 100)
  if value.equals(Ratio(1)) { return }
  for unit in Model.all {
    if unit.quantity is not :length | :area | :volume | :mass or unit is :pound | :stone {
      continue
    }

    (name, system) = (unit.name.replace("_", " "), unit.other_system())
    one = Stated { number: Number.near(Ratio(1), 0), unit }
    other = Stated { number: Number.near(value, 2), unit }
    (article, amount) = ("a {name}", "{other.number.text} {name}")
    text = if is_first {
      "{article} to just over {amount}"
    } else {
      "{amount} to just over {article}"
    }

    [left, right] = converted(text, system, :replace).split_text(" to just over ").map(read_back)
      else panic("{text}")
    (of_one, of_other) = if is_first { (left, right) } else { (right, left) }
    expect of_one.unit == of_other.unit and of_one.unit.system == system
    expect_close(of_one, one)
    expect_close(of_other, other)
    expect of_other.value.minus(of_one.value).sign() == value.minus(Ratio(1)).sign()
  }
}

test "parted ends that each have a number share a unit" {
  expect with_metric("It is from 0.5 miles to just over 1 mile.")
    == "It is from 0.5 miles (0.8 kilometers) to just over 1 mile (1.6 kilometers)."
  expect to_metric("From 6 inches to a maximum of 4 feet.")
    == "From 0.15 meters to a maximum of 1.2 meters."
}

test "the ends of a parted range don't cross" {
  expect to_customary("Stages run from 98 km to just over 100 km.")
    == "Stages run from 61 mi to just over 62 mi."
}

test "a change and the temperature that it led to are no range" {
  expect to_metric("It rose 9°F to just over 68°F.") == "It rose 5°C to just over 20°C."
  expect to_metric("A rise of 9°F to just over 68°F") == "A rise of 5°C to just over 20°C"
  expect to_metric("It fell 10°F to at least 20°F.") == "It fell 5.6°C to at least -6.7°C."
  expect to_metric("It rose over 9°F to at least 68°F.") == "It rose over 9°F to at least 20°C."
  expect to_metric("A drop of 20°F to just under 50°F") == "A drop of 11°C to just under 10°C"
  expect to_metric("It fell 9°F to just over 5°F.") == "It fell 5°C to just over 5°F."
}

test "an amount makes no range with a thing that it goes in, a date or an aside" {
  (first, gap, second) = each(
    ("2 cups", " to a ", "3-quart pot"),
    ("2 cups", " to a deep ", "3-quart pot"),
    ("2 cups", " to an ", "11-quart pot"),
    ("2 cups", " to a large ", "3-quart pot"),
    ("2 cups", " to just over ", "90°F"),
    ("300 lb", " on Aug. 21st to just over ", "8 oz"),
    ("5 miles", " - nearly ", "500 feet of it uphill"),
    ("0.5 miles", " - at ", "6,000 feet"),
    ("20°F", " - at least ", "30°F below normal"),
  )
  expect with_metric(first + gap + second) == with_metric(first) + gap + with_metric(second)
}

const qualifiers: List<Text> = [
  "just over",
  "at least",
  "a little more than",
  "well under",
  "close to",
  "upwards of",
  "in excess of",
  "as far as",
  "not quite",
  "**nearly**",
  "Just\nOver",
  "as large as",
  "a maximum of",
  "an estimated",
  "an estimated at most",
  "possibly as large as",
]

// The words go where the @ is. Without them, the text has one measurement.
fn expect_same_without_words(template: Str, words: Str, system: System) {
  (text, plain) = (template.replace("@", "{words} "), template.replace("@", ""))
  expect remeasure.find(plain, units, system).size == 1
  expect (text, converted(text, system, :replace).replace("{words} ", ""))
    == (text, converted(plain, system, :replace))
}

// The word "in" would need context, and so would "st".
fn in_full(number: Number, unit: Model) -> Text {
  "{number.text} {if unit == :inch { "inches" } else { unit.symbol }}"
}

test "any range gets the same units and figures with words such as just over" (
  low: Drawn,
  high: Drawn,
  choices: [u8; 3],
) {
  words = pick(qualifiers, choices[0])
  (lead, link) =
    pick([("", "to"), ("from ", "up to"), ("", "through"), ("between ", "and")], choices[1])
  for unit in Model.all.filter(own => own != :stone) {
    relatives = Model.all.filter(
      other => other.quantity == unit.quantity and other.system == unit.system and other != :stone
    )
    (first, other) = (in_full(low.number(), unit), pick(relatives, choices[2]))
    template = "{lead}{first} {link} @{in_full(high.number(), other)}"
    expect_same_without_words(template, words, unit.other_system())
  }
}

test "ends that nearly meet get the same figures with just over" (low: Written) {
  high = Written { ..low, digits: low.digits - low.digits.sign() }
  for unit in Model.all.filter(own => own != :stone) {
    template = "{in_full(low.number(), unit)} to @{in_full(high.number(), unit)}"
    expect_same_without_words(template, "just over", unit.other_system())
  }
}

test "ranges of changes, compounds and the like get the same figures with any parting words" {
  template = each(
    "It was 5°F to @10°F warmer.",
    "a swing of 20°F to @30°F",
    "a rise of 20°F to @30°F above normal",
    "It rose 20°F to @30°F above normal.",
    "a range of -40°F to @120°F",
    "swings of 20°F to @120°F",
    "from 68°F to @10°F below normal",
    "5 ft 10 in to @11 inches",
    "5 ft 10 in to @6 ft",
    "2 to 3 inches to @4 or 5 miles",
    "1.2 million lb to @5 million lb",
    "0.5 miles - @1 mile",
    "6 inches to @a yard",
    "a foot to @4 feet",
  )
  for words in qualifiers { expect_same_without_words(template, words, :metric) }
}

test "a parted end with a number isn't converted without the other" {
  (text, first, second) = each(
    ("5 in to just over 2 feet", Outcome.may_be_prose, Outcome.may_be_prose),
    ("in a range of -40°F to just over 120°F", Outcome.unclear, Outcome.unclear),
    ("Warming took it from 5°F to at least 30°F", Outcome.unclear, Outcome.unclear),
    ("1 mile to an estimated two point five miles", Outcome.unclear, Outcome.unclear),
    ("800 meters to as large as 30 miles", Outcome.already_in_system, Outcome.unclear),
    ("30 miles to at least 800 meters", Outcome.unclear, Outcome.already_in_system),
    (
      "8 inches to a maximum of 2 feet (20 to 60 cm)",
      Outcome.already_converted,
      Outcome.already_converted,
    ),
  )
  expect to_metric(text) == text
  expect outcomes(text, :metric)[..2] == [first, second]
  expect to_customary("61 mi to just over 100 km") == "61 mi to just over 62 mi"
}

fn expect_both_unclear(text: Str, system: System) {
  expect (text, outcomes(text, system)) == (text, [Outcome.unclear, Outcome.unclear])
  expect_left_alone(text)
}

test "a pair that only its sizes would make a range of changes is refused" {
  expect_both_unclear("A rise of 12°C to just over 20°C.", :customary)
  expect_both_unclear("A rise of 40°F to just over 70°F.", :metric)
  expect_both_unclear("A drop of 20°F to near 32°F.", :metric)
}

test "a pair that its words make a range of changes is converted" {
  expect to_metric("A swing of 40°F to just over 70°F.") == "A swing of 22°C to just over 39°C."
  expect to_metric("A rise of 20°F to just over 30°F above normal.")
    == "A rise of 11°C to just over 16.7°C above normal."
  expect to_metric("A rise of between 20°F and just over 30°F.")
    == "A rise of between 11°C and just over 16.7°C."
  expect to_metric("A change of ±2°F to just over ±3°F.")
    == "A change of ±1.1°C to just over ±1.7°C."
  expect to_metric("A rise of 12°F to just over 20°F to at least 25°F above normal.")
    == "A rise of 6.7°C to just over 11°C to at least 14°C above normal."
}

test "a pair after a noun is converted if it ends as a temperature, or is one finding" {
  expect to_metric("A drop of 20°F to just under 50°F.") == "A drop of 11°C to just under 10°C."
  expect to_metric("The change gave a range of 20°F to just over 30°F.")
    == "The change gave a range of -6.7°C to just over -1°C."
  expect to_metric("A rise of 9°F to 68°F.") == "A rise of 5°C to 38°C."
}

const moves: List<Text> = [
  "A rise of",
  "a drop of",
  "A fall of about",
  "An increase of",
  "a decrease of",
  "A jump of",
  "a decline of",
  "A reduction of",
  "a change of",
  "Warming of",
  "a cooling of",
  "A rise in sea temperature of",
]

type Degrees = Int where -20 <= it <= 120

test "whatever the sizes, where a change led is converted as a temperature or refused" (
  change: Degrees,
  reached: Degrees,
  choices: [u8; 3],
) {
  lead = pick(moves, choices[0])
  link = pick(["to", "up to", "through"], choices[1])
  words = pick(qualifiers, choices[2])
  for (scale, system) in [("°F", System.metric), ("°C", System.customary)] {
    for end in [reached, change + 1, 2 * change - 1, 2 * change] {
      text = "{lead} {change}{scale} {link} {words} {end}{scale}."
      if change < end < 2 * change { expect_both_unclear(text, system) }
      [_, outcome] = outcomes(text, system) else panic("{text}")
      is_small = 0 < end < if scale == "°F" { 18 } else { 10 }
      expected = if is_small or change < end < 2 * change {
        Outcome.unclear
      } else {
        outcomes("{end}{scale}", system)[0]
      }

      expect (text, outcome) == (text, expected)
    }
  }
}

test "a change and a near amount are refused across scales, and if an end has several amounts" {
  expect outcomes("A rise of 12°C to just over 30°F", :metric)
    == [Outcome.already_in_system, Outcome.unclear]
  expect_both_unclear("A rise of 18 to 20°F to just over 30 ± 2°F", :metric)
  expect outcomes("A rise of 20°F to just over 30°F to at least 35°F", :metric)
    == List.filled(3, Outcome.unclear)
}

test "a word that only parts a range leaves ends with their own units in one unit" {
  word = each("barely", "sometimes")
  expect to_metric("It is 0.5 miles to {word} 1 mile.")
    == "It is 0.8 kilometers to {word} 1.6 kilometers."
}

test "a verb's second amount is refused for its size only if no words part it from the first" {
  expect_one_unclear("It fell 10°F to 30°F.", :metric)
  expect to_metric("It fell 10°F to just over 30°F.") == "It fell 5.6°C to just over -1°C."
}

test "a noun such as change counts even if a nearer one leads to no temperature" {
  expect_both_unclear("Climate change brings swings of 40°F to just over 70°F.", :metric)
}
