// Writes amounts and reads results back, with a separate list of the units' sizes. Its rules come
// from README.md and NOTES.md. All that it shares with the package is the arithmetic of fractions,
// which is proved.

import big { Integer }
import remeasure { Quantity, System }
import ../numbers/ratio { Ratio }

// Each is defined in SI units.
pub table Model      | quantity: Quantity | system: System | symbol: Str  | definition: Str {
  millimeter         | :length            | :metric        | "mm"         | "0.001"
  centimeter         | :length            | :metric        | "cm"         | "0.01"
  meter              | :length            | :metric        | "m"          | "1"
  kilometer          | :length            | :metric        | "km"         | "1000"
  inch               | :length            | :customary     | "in"         | "0.0254"
  foot               | :length            | :customary     | "ft"         | "0.3048"
  yard               | :length            | :customary     | "yd"         | "0.9144"
  mile               | :length            | :customary     | "mi"         | "1609.344"
  square_centimeter  | :area              | :metric        | "cm²"        | "0.0001"
  square_meter       | :area              | :metric        | "m²"         | "1"
  hectare            | :area              | :metric        | "ha"         | "10000"
  square_kilometer   | :area              | :metric        | "km²"        | "1000000"
  square_inch        | :area              | :customary     | "sq in"      | "0.0254 * 0.0254"
  square_foot        | :area              | :customary     | "sq ft"      | "0.3048 * 0.3048"
  square_yard        | :area              | :customary     | "sq yd"      | "0.9144 * 0.9144"
  acre               | :area              | :customary     | "ac"         | "1609.344 * 1609.344 / 640"
  square_mile        | :area              | :customary     | "sq mi"      | "1609.344 * 1609.344"
  milliliter         | :volume            | :metric        | "mL"         | "0.000001"
  liter              | :volume            | :metric        | "L"          | "0.001"
  cubic_meter        | :volume            | :metric        | "m³"         | "1"
  teaspoon           | :volume            | :customary     | "tsp"        | "0.003785411784 / 768"
  tablespoon         | :volume            | :customary     | "tbsp"       | "0.003785411784 / 256"
  fluid_ounce        | :volume            | :customary     | "fl oz"      | "0.003785411784 / 128"
  cup                | :volume            | :customary     | "cups"       | "0.003785411784 / 16"
  pint               | :volume            | :customary     | "pints"      | "0.003785411784 / 8"
  quart              | :volume            | :customary     | "qt"         | "0.003785411784 / 4"
  gallon             | :volume            | :customary     | "gal"        | "0.003785411784"
  cubic_foot         | :volume            | :customary     | "cu ft"      | "0.3048 * 0.3048 * 0.3048"
  cubic_yard         | :volume            | :customary     | "cu yd"      | "0.9144 * 0.9144 * 0.9144"
  gram               | :mass              | :metric        | "g"          | "0.001"
  kilogram           | :mass              | :metric        | "kg"         | "1"
  tonne              | :mass              | :metric        | "tonnes"     | "1000"
  ounce              | :mass              | :customary     | "oz"         | "0.45359237 / 16"
  pound              | :mass              | :customary     | "lb"         | "0.45359237"
  stone              | :mass              | :customary     | "st"         | "14 * 0.45359237"
  short_ton          | :mass              | :customary     | "short tons" | "2000 * 0.45359237"
  kilometer_per_hour | :speed             | :metric        | "km/h"       | "1 / 3.6"
  meter_per_second   | :speed             | :metric        | "m/s"        | "1"
  mile_per_hour      | :speed             | :customary     | "mph"        | "1609.344 / 3600"
  foot_per_second    | :speed             | :customary     | "ft/s"       | "0.3048"
  kilopascal         | :pressure          | :metric        | "kPa"        | "1000"
  megapascal         | :pressure          | :metric        | "MPa"        | "1000000"
  psi                | :pressure          | :customary     | "psi"        | "4.4482216152605 / 0.00064516"
  celsius            | :temperature       | :metric        | "°C"         | "1"
  fahrenheit         | :temperature       | :customary     | "°F"         | "5 / 9"
}

const sizes: List<Ratio> = Model.all.map(unit => evaluated(unit.definition.words().list()))

fn evaluated(words: [Str]) -> Ratio {
  [.., operator, last] = words else return parsed(words[0])
  earlier = evaluated(words[..words.size - 2])
  if operator == "*" { earlier.times(parsed(last)) } else { earlier.over(parsed(last)) }
}

pub fn parsed(decimal: Str) -> Ratio {
  (whole, decimals) = decimal.cut('.')
  Ratio {
    numerator: integer("{whole}{decimals else ""}"),
    denominator: ten_to_the(decimals?.size else 0).numerator,
  }
}

fn integer(text: Str) -> Integer {
  Integer.parse_decimal(text) else panic("not a number: {text}")
}

fn ten_to_the(power: Size) -> Ratio { Ratio.whole(integer("1{"0".repeat(power)}")) }

fn Model.size(self) -> Ratio { sizes[Int(self)] }

pub type Sense = level | change

// What a unit reads at zero of its SI unit.
table zero_of(unit: Model, sense: Sense) -> Ratio {
  :celsius    | :level => parsed("-273.15")
  :fahrenheit | :level => parsed("-459.67")
  _           | _      => Ratio(0)
}

fn model_named(text: Str) -> Model {
  singular = text.replace("feet", "foot").replace("inches", "inch").trim_suffix("s")
  Model.all.first_where(unit => unit.symbol == text or unit.name == singular.replace(" ", "_"))
    else panic("unknown unit {text}")
}

pub fn Model.other_system(self) -> System {
  if @system == :metric { :customary } else { :metric }
}

// A number as it's written, and the place of its last digit that counts.
pub data Number { text: Text, value: Ratio, step: Ratio }

pub type Digits = Int where -99_999 <= it <= 99_999
pub type Places = Int where -3 <= it <= 4
pub type Denominator = Int where 2 <= it <= 64

pub table Scale | power: Int {
  thousand      | 3
  million       | 6
  billion       | 9
  trillion      | 12
}

pub table Signs | minus: Str  | plus: Str {
  plain         | "-"         | ""
  typeset       | "−"         | "+"
  spoken        | "minus "    | ""
  formal        | "negative " | ""
}

pub table Glyph  | mark: Str | parts: Int | denominator: Int {
  half           | "½"       | 1          | 2
  third          | "⅓"       | 1          | 3
  two_thirds     | "⅔"       | 2          | 3
  quarter        | "¼"       | 1          | 4
  three_quarters | "¾"       | 3          | 4
  eighth         | "⅛"       | 1          | 8
  three_eighths  | "⅜"       | 3          | 8
  five_eighths   | "⅝"       | 5          | 8
  seven_eighths  | "⅞"       | 7          | 8
}

// The number digits / 10^places.
pub data Written { digits: Digits, places: Places, signs: Signs = :plain }

pub data Fraction { whole: u8, parts: u8, denominator: Denominator }

pub type Drawn = decimal(Written) | scaled(Written, Scale) | fraction(Fraction) | glyph(u8, Glyph)

pub fn Written.number(self) -> Number {
  value = Ratio(@digits).times(ten_to_the(max(-@places, 0))).over(ten_to_the(max(@places, 0)))
  Number.near(value, max(@places, 0), @signs)
}

// Writes a value with this many decimals.
pub fn Number.near(value: Ratio, decimals: Size, signs: Signs = :plain) -> Number {
  scaled = value.times(ten_to_the(decimals)).nearest()
  var digits = scaled.abs().decimal().pad_start(decimals + 1, '0')
  if decimals > 0 { digits.insert(digits.size - decimals, ".") }
  Number {
    text: (if scaled.negative { signs.minus } else { signs.plus }) + digits,
    value: Ratio.whole(scaled).over(ten_to_the(decimals)),
    step: if decimals > 0 { Ratio(1).over(ten_to_the(decimals)) } else { step_of_whole(digits) },
  }
}

fn step_of_whole(digits: Str) -> Ratio {
  var counted = digits
  while counted.size > 2 and counted.strip_suffix("0") is some(shorter) { counted = shorter }
  ten_to_the(digits.size - counted.size)
}

pub fn Drawn.number(self) -> Number {
  match self {
    :decimal(written) => written.number()
    :scaled(written, scale) => {
      (plain, factor) = (written.number(), ten_to_the(scale.power))
      text = "{plain.text.with_commas()} {scale.name}"
      Number { text, value: plain.value.times(factor), step: plain.step.times(factor) }
    }
    :fraction(fraction) => {
      parts = 1 + Int(fraction.parts) % (fraction.denominator - 1)

      // With a plain slash, one such as 20/25 is refused. tests/fragments.tests covers those.
      slash = if fraction.denominator == 2 { "/" } else { "\u{2044}" }
      mixed(fraction.whole, " {parts}{slash}{fraction.denominator}", parts, fraction.denominator)
    }
    :glyph(whole, glyph) => mixed(whole, glyph.mark, glyph.parts, glyph.denominator)
  }
}

fn mixed(whole: u8, fraction: Str, parts: Int, denominator: Int) -> Number {
  Number {
    text: if whole == 0 { fraction.trim() } else { "{whole}{fraction}" },
    value: Ratio(Int(whole) * denominator + parts, denominator),
    step: Ratio(1, denominator),
  }
}

// An amount, and what it means in its phrase.
pub data Stated { number: Number, unit: Model, sense: Sense = :level }

pub Stated is Shown {
  fn text(self) -> Text { "{@number.text} {@unit.symbol}" }
}

pub fn Stated.value_in(self, target: Model) -> Ratio {
  in_si_units = @number.value.minus(zero_of(@unit, @sense)).times(@unit.size())
  in_si_units.over(target.size()).plus(zero_of(target, @sense))
}

// One amount of a result. A compound is counted in its larger unit.
pub data Printed { value: Ratio, unit: Model }

// Reads an amount such as "minus 1,200.5 million sq ft" or "5 ft 10 in".
pub fn read_back(text: Str) -> Printed {
  plain = text.replace("minus ", "-").replace("negative ", "-").replace("−", "-").replace(",", "")
  words = plain.trim_prefix("±").words().list()
  if words is [whole, major, rest, minor] and rest[0].is_digit() {
    unit = model_named(major)
    fraction = parsed(rest).times(model_named(minor).size()).over(unit.size())
    expect whole.to_int() is some(1..=10) and fraction.is_below(Ratio(1))
    return Printed { value: parsed(whole).plus(fraction), unit }
  }

  scale = Scale.from_name(words[1])
  Printed {
    value: parsed(words[0]).times(ten_to_the(scale?.power else 0)),
    unit: model_named(words[if scale is none { 1 } else { 2 }..].join(" ")),
  }
}

// Expects a result to be within its original's precision, and within the limit on rounding.
pub fn expect_close(found: Printed, original: Stated) {
  expect found.unit.quantity == original.unit.quantity
  exact = original.value_in(found.unit)
  error = found.value.minus(exact).abs()
  step = original.number.step.times(original.unit.size()).over(found.unit.size())
  expect error.is_below(step.times(Ratio(1, 2)))

  limits = if original.unit.quantity == :temperature and original.sense == :level {
    [Ratio(1, 2), exact.abs().times(Ratio(5, 1000))]
  } else {
    [Ratio(0), exact.abs().times(Ratio(5, 100))]
  }

  expect limits.any(limit => not limit.is_below(error))
}
