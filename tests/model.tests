// Writes amounts and reads results back, with floats and a separate list of the units' sizes. It
// shares no code with the package, and takes its rules from README.md and NOTES.md.

import remeasure { Quantity, System }

// Sizes are in SI units.
const inch = 0.0254
const foot = 12.0 * inch
const yard = 3.0 * foot
const mile = 5280.0 * foot
const gallon = 231.0 * inch * inch * inch
const pound = 0.45359237

pub table Model      | quantity: Quantity | system: System | symbol: Str  | size: F64 {
  millimeter         | :length            | :metric        | "mm"         | 1e-3
  centimeter         | :length            | :metric        | "cm"         | 1e-2
  meter              | :length            | :metric        | "m"          | 1.0
  kilometer          | :length            | :metric        | "km"         | 1e3
  inch               | :length            | :customary     | "in"         | inch
  foot               | :length            | :customary     | "ft"         | foot
  yard               | :length            | :customary     | "yd"         | yard
  mile               | :length            | :customary     | "mi"         | mile
  square_centimeter  | :area              | :metric        | "cm²"        | 1e-4
  square_meter       | :area              | :metric        | "m²"         | 1.0
  hectare            | :area              | :metric        | "ha"         | 1e4
  square_kilometer   | :area              | :metric        | "km²"        | 1e6
  square_inch        | :area              | :customary     | "sq in"      | inch * inch
  square_foot        | :area              | :customary     | "sq ft"      | foot * foot
  square_yard        | :area              | :customary     | "sq yd"      | yard * yard
  acre               | :area              | :customary     | "ac"         | mile * mile / 640.0
  square_mile        | :area              | :customary     | "sq mi"      | mile * mile
  milliliter         | :volume            | :metric        | "mL"         | 1e-6
  liter              | :volume            | :metric        | "L"          | 1e-3
  cubic_meter        | :volume            | :metric        | "m³"         | 1.0
  teaspoon           | :volume            | :customary     | "tsp"        | gallon / 768.0
  tablespoon         | :volume            | :customary     | "tbsp"       | gallon / 256.0
  fluid_ounce        | :volume            | :customary     | "fl oz"      | gallon / 128.0
  cup                | :volume            | :customary     | "cups"       | gallon / 16.0
  pint               | :volume            | :customary     | "pints"      | gallon / 8.0
  quart              | :volume            | :customary     | "qt"         | gallon / 4.0
  gallon             | :volume            | :customary     | "gal"        | gallon
  cubic_foot         | :volume            | :customary     | "cu ft"      | foot * foot * foot
  cubic_yard         | :volume            | :customary     | "cu yd"      | yard * yard * yard
  gram               | :mass              | :metric        | "g"          | 1e-3
  kilogram           | :mass              | :metric        | "kg"         | 1.0
  tonne              | :mass              | :metric        | "tonnes"     | 1e3
  ounce              | :mass              | :customary     | "oz"         | pound / 16.0
  pound              | :mass              | :customary     | "lb"         | pound
  stone              | :mass              | :customary     | "st"         | 14.0 * pound
  short_ton          | :mass              | :customary     | "short tons" | 2000.0 * pound
  kilometer_per_hour | :speed             | :metric        | "km/h"       | 1.0 / 3.6
  meter_per_second   | :speed             | :metric        | "m/s"        | 1.0
  mile_per_hour      | :speed             | :customary     | "mph"        | mile / 3600.0
  foot_per_second    | :speed             | :customary     | "ft/s"       | foot
  kilopascal         | :pressure          | :metric        | "kPa"        | 1e3
  megapascal         | :pressure          | :metric        | "MPa"        | 1e6
  psi                | :pressure          | :customary     | "psi"        | pound * 9.80665 / inch / inch
  celsius            | :temperature       | :metric        | "°C"         | 1.0
  fahrenheit         | :temperature       | :customary     | "°F"         | 5.0 / 9.0
}

// What a unit reads at zero of its SI unit.
table zero_of(unit: Model) -> F64 {
  :celsius    => -273.15
  :fahrenheit => -459.67
  else        => 0.0
}

fn model_named(text: Str) -> Model {
  singular = text.replace("feet", "foot").replace("inches", "inch").trim_suffix("s")
  Model.all.first_where(unit => unit.symbol == text or unit.name == singular.replace(" ", "_"))
    else panic("unknown unit {text}")
}

pub fn Model.other_system(self) -> System {
  if @system == :metric { :customary } else { :metric }
}

// A number as it's written, and the place of its last digit that counts.
pub data Number { text: Text, value: F64, step: F64 }

pub type Digits = Int where -99_999 <= it <= 99_999
pub type Places = Int where -3 <= it <= 4
pub type Denominator = Int where 2 <= it <= 64

pub table Scale | power: Int {
  thousand      | 3
  million       | 6
  billion       | 9
  trillion      | 12
}

pub table Signs | minus: Str  | plus: Str {
  plain         | "-"         | ""
  typeset       | "−"         | "+"
  spoken        | "minus "    | ""
  formal        | "negative " | ""
}

pub table Glyph  | mark: Str | parts: Int | denominator: Int {
  half           | "½"       | 1          | 2
  third          | "⅓"       | 1          | 3
  two_thirds     | "⅔"       | 2          | 3
  quarter        | "¼"       | 1          | 4
  three_quarters | "¾"       | 3          | 4
  eighth         | "⅛"       | 1          | 8
  three_eighths  | "⅜"       | 3          | 8
  five_eighths   | "⅝"       | 5          | 8
  seven_eighths  | "⅞"       | 7          | 8
}

// The number digits / 10^places.
pub data Written { digits: Digits, places: Places, signs: Signs = :plain }

pub data Fraction { whole: u8, parts: u8, denominator: Denominator }

pub type Drawn = decimal(Written) | scaled(Written, Scale) | fraction(Fraction) | glyph(u8, Glyph)

pub fn Written.number(self) -> Number {
  value = F64(@digits) / 10.0.powi(@places)
  sign = if @digits < 0 { @signs.minus } else { @signs.plus }
  Number { text: sign + value.abs().to_fixed(max(@places, 0)), value, step: @step() }
}

fn Written.step(self) -> F64 {
  if @places > 0 { return 10.0.powi(-@places) }
  var whole = @digits.abs() * 10.pow(-@places), step = 1.0
  while whole >= 100 and whole % 10 == 0 {
    whole /= 10
    step *= 10.0
  }

  step
}

pub fn Drawn.number(self) -> Number {
  match self {
    :decimal(written) => written.number()
    :scaled(written, scale) => {
      (plain, factor) = (written.number(), 10.0.powi(scale.power))
      text = "{plain.text.with_commas()} {scale.name}"
      Number { text, value: plain.value * factor, step: plain.step * factor }
    }
    :fraction(fraction) => {
      parts = 1 + Int(fraction.parts) % (fraction.denominator - 1)
      mixed(fraction.whole, " {parts}/{fraction.denominator}", parts, fraction.denominator)
    }
    :glyph(whole, glyph) => mixed(whole, glyph.mark, glyph.parts, glyph.denominator)
  }
}

fn mixed(whole: u8, fraction: Str, parts: Int, denominator: Int) -> Number {
  Number {
    text: if whole == 0 { fraction.trim() } else { "{whole}{fraction}" },
    value: F64(whole) + F64(parts) / F64(denominator),
    step: 1.0 / F64(denominator),
  }
}

pub type Sense = level | change

// An amount, and what it means in its phrase.
pub data Stated { number: Number, unit: Model, sense: Sense = :level }

pub Stated is Shown {
  fn text(self) -> Text { "{@number.text} {@unit.symbol}" }
}

pub fn Stated.value_in(self, target: Model) -> F64 {
  match @sense {
    :level => (@number.value - zero_of(@unit)) * @unit.size / target.size + zero_of(target)
    :change => @number.value * @unit.size / target.size
  }
}

// One amount of a result. A compound is counted in its larger unit.
pub data Printed { value: F64, unit: Model }

// Reads an amount such as "minus 1,200.5 million sq ft" or "5 ft 10 in".
pub fn read_back(text: Str) -> Printed {
  plain = text.replace("minus ", "-").replace("negative ", "-").replace("−", "-").replace(",", "")
  words = plain.words().list()
  if words is [whole, major, rest, minor] and rest.to_float() is some(parts) {
    unit = model_named(major)
    fraction = parts * model_named(minor).size / unit.size
    expect whole.to_int() is some(1..=10) and 0.0 <= fraction < 0.999_999
    return Printed { value: float(whole) + fraction, unit }
  }

  scale = Scale.from_name(words[1])
  Printed {
    value: float(words[0]) * 10.0.powi(scale?.power else 0),
    unit: model_named(words[if scale is none { 1 } else { 2 }..].join(" ")),
  }
}

fn float(text: Str) -> F64 { text.to_float() else panic("not a number: {text}") }

// This allows for the floats' own rounding.
const leeway = 1.000_001

// Expects a result to be within its original's precision, and within the limit on rounding.
pub fn expect_close(found: Printed, original: Stated) {
  expect found.unit.quantity == original.unit.quantity
  exact = original.value_in(found.unit)
  error = (found.value - exact).abs()
  expect error * found.unit.size <= original.number.step * original.unit.size / 2.0 * leeway

  is_temperature = original.unit.quantity == :temperature and original.sense == :level
  limit = if is_temperature { max(0.5, 0.005 * exact.abs()) } else { 0.05 * exact.abs() }
  expect error <= limit * leeway
}
