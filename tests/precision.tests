// Converts drawn measurements, and measures what's printed against the model.

import remeasure { Quantity, System }
import ../numbers/ratio { Ratio }
import ./helpers { converted, pick }
import ./model {
  Drawn, Model, Number, Places, Printed, Scale, Sense, Stated, Written, expect_close, parsed,
  read_back,
}

// These show that "in" or "st" is a unit, or that a temperature is a change.
table cue_for(quantity: Quantity, sense: Sense) -> Str {
  :temperature | :change => " warmer"
  :mass        | _       => " heavier"
  _            | _       => " wide"
}

fn result_of(phrase: Str, first: Stated, system: System) -> Text {
  cue = cue_for(first.unit.quantity, first.sense)
  output = converted(phrase + cue, system, :replace)
  output.strip_suffix(cue) else panic("{output}")
}

fn checked(result: Str, original: Stated, system: System) -> Printed {
  found = read_back(result)
  expect found.unit.system == system
  expect_close(found, original)
  found
}

test "the model has every standard unit" {
  for row in remeasure.standard_rows() {
    expect Model.all.any(unit => unit.symbol == (row.symbols.first() else row.names[0].plural))
  }
}

test "an amount in any form and unit stays within half of its last digit" (drawn: Drawn) {
  for unit in Model.all {
    (amount, system) = (Stated { number: drawn.number(), unit }, unit.other_system())
    _ = checked(result_of("{amount}", amount, system), amount, system)
  }
}

test "a whole number with a plain fraction, reduced or not, stays within its precision" (
  whole: u16,
  choices: [u8; 2],
  is_hyphenated: Bool,
) {
  bottoms = List.filled_by(15, index => index + 2) + [32, 64]
  bottom = pick(bottoms, choices[0])
  top = 1 + Int(choices[1]) % (bottom - 1)
  number = Number {
    text: "{Int(whole).with_commas()}{if is_hyphenated { "-" } else { " " }}{top}/{bottom}",
    value: Ratio(Int(whole) * bottom + top, bottom),
    step: Ratio(1, bottom),
  }

  for unit in Model.all {
    if unit.quantity == :temperature { continue }
    (amount, system) = (Stated { number, unit }, unit.other_system())
    _ = checked(result_of("{amount}", amount, system), amount, system)
  }
}

fn expect_sound_range(first: Stated, second: Stated) {
  system = first.unit.other_system()
  result = result_of("{first} to {second}", first, system)
  [left, right] = result.split_text(" to ").list() else panic("{result}")
  (start, end) = (checked(left, first, system), checked(right, second, system))
  expect start.unit == end.unit
  (was_start, was_end) = (first.value_in(start.unit), second.value_in(start.unit))
  if was_start.is_below(was_end) { expect start.value.is_below(end.value) }
  if was_end.is_below(was_start) { expect end.value.is_below(start.value) }
}

test "a range keeps one unit, its precision and its order" (low: Written, far: Written?) {
  // Ends that differ only in their last digit are the likeliest to meet.
  high = far else Written { ..low, digits: low.digits - low.digits.sign() }
  for unit in Model.all {
    expect_sound_range(
      Stated { number: low.number(), unit },
      Stated { number: high.number(), unit },
    )
  }
}

fn relative_of(unit: Model, choice: u8) -> Model {
  relatives = Model.all.filter(other => other.quantity == unit.quantity)
  pick(relatives, choice)
}

test "a range across units or systems keeps one unit, its precision and its order" (
  low: Drawn,
  high: Drawn,
  choice: u8,
) {
  for unit in Model.all {
    second = Stated { number: high.number(), unit: relative_of(unit, choice) }
    expect_sound_range(Stated { number: low.number(), unit }, second)
  }
}

test "a range whose ends nearly meet in different units keeps its precision and its order" (
  low: Written,
  places: Places,
  choice: u8,
) {
  for unit in Model.all {
    (first, other) = (Stated { number: low.number(), unit }, relative_of(unit, choice))
    expect_sound_range(first, Stated {
      number: Number.near(first.value_in(other), max(places, 0)),
      unit: other,
    })
  }
}

test "a change of temperature keeps its precision, and has no zero" (
  low: Drawn,
  high: Drawn,
  choice: u8,
) {
  for unit in [Model.celsius, Model.fahrenheit] {
    (change, system) = (Stated { number: low.number(), unit, sense: :change }, unit.other_system())
    _ = checked(result_of("{change}", change, system), change, system)
    expect_sound_range(change, Stated {
      ..change,
      number: high.number(),
      unit: relative_of(unit, choice),
    })
  }
}

fn as_tolerance(number: Number, unit: Model) -> Stated {
  Stated { number: Number { ..number, text: "±{number.text}" }, unit, sense: :change }
}

test "a range of tolerances keeps its order" (low: Written, places: Places, choice: u8) {
  size = Written { digits: low.digits.abs(), places: low.places }.number()
  for unit in Model.all {
    (first, other) = (as_tolerance(size, unit), relative_of(unit, choice))
    near = Number.near(first.value_in(other), max(places, 0))
    expect_sound_range(first, as_tolerance(near, other))
  }
}

// Only the last amount's unit is written.
fn expect_sound_series(amounts: [Stated], link: Str) {
  (unit, system) = (amounts[0].unit, amounts[0].unit.other_system())
  numbers = amounts.map(amount => amount.number.text).join(link)
  results = result_of("{numbers} {unit.symbol}", amounts[0], system).split_text(link).list()
  expect results.size == amounts.size

  last = amounts.size - 1
  target = checked(results[last], amounts[last], system).unit
  for index in 0..last {
    _ = checked("{results[index]} {target.symbol}", amounts[index], system)
  }
}

type Series = List<Drawn> where 2 <= it.size <= 4

// A word such as "million" may be shared along a series, which has a test of its own.
fn in_series(drawn: Drawn, unit: Model, sense: Sense = :level) -> Stated {
  Stated {
    number: if drawn is :scaled(written, _) { written.number() } else { drawn.number() },
    unit,
    sense,
  }
}

test "each of a list or a set of dimensions keeps its own precision" (series: Series) {
  for unit in Model.all {
    link = if unit.quantity == :length { " x " } else { " or " }
    expect_sound_series(series.map(drawn => in_series(drawn, unit)), link)
  }
}

test "an amount and its tolerance each keep their own precision" (amount: Drawn, tolerance: Drawn) {
  for unit in Model.all {
    expect_sound_series([in_series(amount, unit), in_series(tolerance, unit, :change)], " ± ")
  }
}

type Count = Int where 1 <= it <= 999

test "the first end of a range shares a word such as million only if it did before" (
  low: Count,
  extra: Count,
  scale: Scale,
  is_shared: Bool,
) {
  high = Drawn.scaled(
    Written { digits: if is_shared { low + extra } else { extra }, places: 0 },
    scale,
  ).number()
  first = if is_shared {
    Number { ..Drawn.scaled(Written { digits: low, places: 0 }, scale).number(), text: "{low}" }
  } else {
    Written { digits: low, places: -3 }.number()
  }

  for unit in Model.all {
    (start, system) = (Stated { number: first, unit }, unit.other_system())
    result = result_of("{first.text} to {high.text} {unit.symbol}", start, system)
    [left, right] = result.replace(",", "").split_text(" to ").list() else panic("{result}")
    target = checked(right, Stated { number: high, unit }, system).unit

    // A reader takes the 400 in "400 to 202 million" for millions.
    (own, next) = (parsed(left), parsed(right.cut(' ').0))
    looks_shared = right.contains(scale.name)
      and (own.is_below(next) or own.is_below(Ratio(1000).min(next.times(Ratio(10)))))
    _ = checked(
      "{left} {if looks_shared { scale.name } else { "" }} {target.symbol}",
      start,
      system,
    )
  }
}

const compounds: List<(Model, Model, Int)> = [
  (:foot, :inch, 12),
  (:yard, :foot, 3),
  (:mile, :yard, 1760),
  (:pound, :ounce, 16),
  (:stone, :pound, 14),
  (:gallon, :quart, 4),
  (:meter, :centimeter, 100),
  (:kilogram, :gram, 1000),
]

// What may follow the whole number of a compound's last part.
table Tail   | written: Str | parts: Int | denominator: Int {
  nothing    | ""           | 0          | 1
  tenths     | ".0"         | 0          | 10
  hundredths | ".25"        | 25         | 100
  half       | "½"          | 1          | 2
  sixteenths | " 15/16"     | 15         | 16
}

data Compound { is_negative: Bool, whole: Int, parts: u16, tail: Tail } where 1 <= whole <= 99

// Its text ends with the minor unit, and its number counts that.
fn Compound.stated(self, major: Model, minor: Model, per_major: Int) -> Stated {
  parts = Written { digits: Int(@parts) % per_major, places: 0 }.number()
  size = Ratio(@whole * per_major).plus(parts.value).plus(Ratio(@tail.parts, @tail.denominator))
  sign = if @is_negative { "-" } else { "" }
  number = Number {
    text: "{sign}{@whole} {major.symbol} {parts.text}{@tail.written}",
    value: if @is_negative { size.negated() } else { size },
    step: if @tail == :nothing { parts.step } else { Ratio(1, @tail.denominator) },
  }

  Stated { number, unit: minor }
}

test "a compound is as precise as its last part, alone or in a range" (
  low: Compound,
  high: Compound,
) {
  for (major, minor, per_major) in compounds {
    (amount, system) = (low.stated(major, minor, per_major), minor.other_system())
    _ = checked(result_of("{amount}", amount, system), amount, system)
    expect_sound_range(amount, high.stated(major, minor, per_major))
  }
}

test "the parts of a compound result add up, at every height and weight" {
  (unit, places, lowest, highest) = each(
    (Model.meter, 2, 31, 304),
    (Model.meter, 1, 4, 30),
    (Model.kilogram, 2, 46, 453),
    (Model.kilogram, 1, 5, 45),
  )
  for digits in lowest..=highest {
    amount = Stated { number: Written { digits, places }.number(), unit }
    result = result_of("{amount}", amount, :customary)
    expect result.words().count() == 4
    _ = checked(result, amount, :customary)
  }
}
