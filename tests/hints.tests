// A small temperature is refused where its sentence hints at a change.

import remeasure { Name, Placement, System, Table, UnitRow }
import ./helpers {
  converted, expect_left_alone, last_outcome, pick, to_customary, units, with_customary,
  with_metric,
}

test "a small temperature that may be a change is left alone, and reported" {
  text = each(
    "The treaty aims to limit global warming to 1.5°C.",
    "Warming could reach 3°C by 2100.",
    "The increase was limited to 2°C.",
    "July was 0.3°C above 2016.",
  )
  expect_left_alone(text)
  expect last_outcome(text, :customary) == :unclear
}

test "a small Fahrenheit temperature that may be a change is left alone, and reported" {
  expect_left_alone("Keep warming below 2.7°F.")
  expect last_outcome("Keep warming below 2.7°F.", :metric) == :unclear
}

test "an earlier change is a hint, and is still converted" {
  text = "Temperatures rose 3°C in the north and 2°C in the south."
  expect with_customary(text) == "Temperatures rose 3°C (5.4°F) in the north and 2°C in the south."
  expect to_customary(text) == "Temperatures rose 5.4°F in the north and 2°C in the south."
  expect last_outcome(text, :customary) == :unclear
}

test "a temperature that isn't small, or has no hint in its sentence, is still converted" {
  (head, result, tail) = each(
    ("It will rise to 5°C", "41°F", "."),
    ("After warming to 10°C", "50°F", ", add the yeast."),
    ("Despite warming, it was 0°C", "32°F", "."),
    ("Warming is real. It fell to 2°C", "36°F", "."),
    ("It was 2°C", "36°F", " despite warming."),
    ("the 1.5°C", "34.7°F", " target"),
  )
  expect with_customary("{head}{tail}") == "{head} ({result}){tail}"
}

test "a hint doesn't affect a change, or a phrase that holds both" {
  expect with_customary("Warming of 2°C") == "Warming of 2°C (3.6°F)"
  expect with_customary("After warming, 5 ± 2°C") == "After warming, 5 ± 2°C (41 ± 3.6°F)"
  expect with_metric("Despite warming, it fell 9°F to 5°F.")
    == "Despite warming, it fell 9°F to 5°F (5°C to -15°C)."
}

// Each of these has a hint, and is one clause.
const hinting: List<Text> = [
  "Warming is here",
  "GLOBAL-WARMING fears grew",
  "A rise is due",
  "We saw an *Increase* too",
  "Think of the\nrise again",
  "Temperature increase matters",
  "It rose 3°C there",
  "It rose 30°F there",
  "It was 3°C warmer",
  "It was 3 C warmer",
  "It was 5°F colder",
  "It was 3°C (5.4°F) warmer",
  "It was 3°C/5.4°F warmer",
  "It was 12°C above normal",
  "It rose 9°F to 68°F",
  "It held at 20 ± 2°C",
]

// Each of these comes close.
const not_hinting: List<Text> = [
  "It was calm",
  "The housewarming began",
  "The sunrise came",
  "Prices rise and increase",
  "The 5% rise came",
  "The rises came",
  "It was 30°C there",
  "It was 30°C (86°F) there",
  "It rose 3 km",
  "Seat 4 C rose 2 F",
  "Warming is real. It was calm",
]

const middles: List<Text> = [
  "",
  ", 10 miles (or so) from the 3 kg buoy",
  "; then, as the people who had lived there for many long years had told us",
  ": noon saw 25°C in town",
]

type Tenths = Int where -20 <= it <= 200
type Amounts = List<Tenths> where 1 <= it.size <= 3

fn written(amounts: Amounts, symbol: Str) -> Text {
  numbers = amounts.map(tenths => (F64(tenths) / 10.0).to_fixed(1))
  numbers.join(if amounts.size == 2 { " to " } else { " or " }) + symbol
}

test "a temperature is refused just if it's small and its sentence hints at a change" (
  amounts: Amounts,
  is_celsius: Bool,
  has_earlier_hint: Bool,
  choices: [u8; 3],
) {
  (symbol, limit, system) = if is_celsius {
    ("°C", 100, System.customary)
  } else {
    ("°F", 180, System.metric)
  }

  start = pick(if has_earlier_hint { hinting } else { not_hinting }, choices[0])
  head = start + pick(middles, choices[1])
  end = pick([".", " at dawn.", " in warming seas.", " above 2016.", " BELOW it."], choices[2])
  temperature = written(amounts, symbol)
  text = "{head}, and we had {temperature}{end}"

  is_hinted = has_earlier_hint or end is " above 2016." | " BELOW it."
  is_refused = is_hinted and amounts.all(tenths => 0 < tenths < limit)
  expect last_outcome(text, system)
    == if is_refused { :unclear } else { last_outcome(temperature, system) }

  // The rest is converted as it would be alone, and the hint outlasts its own conversion.
  for placement in Placement.all {
    last = if is_refused { temperature } else { converted(temperature, system, placement) }
    expect converted(text, system, placement)
      == "{converted(head, system, placement)}, and we had {last}{end}"
  }
}

test "every hint counts, up to the limit of each scale" {
  start = each(hinting)
  (small, large, system) =
    each(("9.9°C", "10°C", System.customary), ("17.9°F", "18°F", System.metric))
  expect last_outcome("{start}, and we had {small}.", system) == :unclear
  expect last_outcome("{start}, and we had {large}.", system) is :converted(_)
  expect remeasure.find("{start}, and we had {small}.", units, system)
    .all(found => found.outcome != :unstable)
}

fn scale(system: System, size: Str, zero: Str, symbol: Str, name: Str) -> UnitRow {
  names: List<Name> = [Name { singular: "degree {name}", plural: "degrees {name}" }]
  UnitRow { quantity: :temperature, system, size, zero, symbols: [symbol], names }
}

test "what's small doesn't depend on the base unit of a caller's table" {
  own = Table([
    scale(:metric, "1.8", "-273.15", "degC", "Celsius"),
    scale(:other("imperial"), "1", "-459.67", "degF", "Fahrenheit"),
  ])
  expect remeasure.convert("Warming: to 9 degC; to 10 degC", own, :other("imperial"), :replace)
    == "Warming: to 9 degC; to 50 degF"
  expect remeasure.convert("Warming: to 17 degF; to 23 degF", own, :metric, :replace)
    == "Warming: to 17 degF; to -5 degC"
  expect remeasure.find("Warming to 9 degC", own, :customary)[0].outcome == :no_target_unit
}

test "a hint reaches past an abbreviation's period" {
  name = each(
    "the U.S. Midwest",
    "D.C. Metro",
    "St. Louis",
    "(Dr. Hansen's) view",
    "James E. Hansen's view",
  )
  expect last_outcome("Warming in {name} could reach 3°C.", :customary) == :unclear
}

test "a hint doesn't reach past a period that follows a unit" {
  amount = each("20°C", "20 degrees C", "2 million L", "5 km", "68°F")
  expect last_outcome("Warming gave us {amount}. It fell to 2°C.", :customary) == :converted("36°F")
}

test "a hint doesn't reach past a caller's unit that ends like an initial" {
  symbol = each("°R", "deg R", "deg.R", "Ra-Mt")
  own = Table(
    remeasure.standard_rows() + [scale(:other("absolute"), "5/9", "491.67", symbol, "Rankine")]
  )
  once = remeasure.convert("Warming gave us 20°C. It was calm.", own, :other("absolute"), :replace)
  expect once.ends_with("{symbol}. It was calm.")
  expect remeasure.find("{once} 2°C.", own, :customary).last()?.outcome == :converted("36°F")
}
