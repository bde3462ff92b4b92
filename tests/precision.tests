// Reads results back, and measures them with floats and a separate list of the units' sizes.

import remeasure { System }
import ./helpers { converted }

data Model { symbol: Text, size: F64, zero: F64 = 0.0 }

const metric: List<Model> = [
  Model { symbol: "mm", size: 0.001 },
  Model { symbol: "cm", size: 0.01 },
  Model { symbol: "m", size: 1.0 },
  Model { symbol: "km", size: 1000.0 },
  Model { symbol: "g", size: 1.0 },
  Model { symbol: "kg", size: 1000.0 },
  Model { symbol: "km/h", size: 1.0 / 3.6 },
  Model { symbol: "°C", size: 1.0, zero: -273.15 },
]

const customary: List<Model> = [
  Model { symbol: "in", size: 0.0254 },
  Model { symbol: "ft", size: 0.3048 },
  Model { symbol: "yd", size: 0.9144 },
  Model { symbol: "mi", size: 1609.344 },
  Model { symbol: "oz", size: 28.349523125 },
  Model { symbol: "lb", size: 453.59237 },
  Model { symbol: "mph", size: 0.44704 },
  Model { symbol: "°F", size: 5.0 / 9.0, zero: -459.67 },
]

type Digits = Int where -99_999 <= it <= 99_999
type Places = Int where -3 <= it <= 4
type UnitIndex = Int where 0 <= it < 8

// The number digits / 10^places.
data Written { digits: Digits, places: Places }

fn Written.value(self) -> F64 { F64(@digits) / 10.0.powi(@places) }
fn Written.printed(self) -> Text { @value().to_fixed(max(@places, 0)) }

// The place of the last digit that counts, by README.md's rule.
fn Written.step(self) -> F64 {
  if @places > 0 { return 10.0.powi(-@places) }
  var whole = @digits.abs() * 10.pow(-@places), step = 1.0
  while whole >= 100 and whole % 10 == 0 {
    whole /= 10
    step *= 10.0
  }

  step
}

fn in_base_units(number: Str, symbol: Str) -> F64 {
  all = metric + customary
  unit = all.first_where(model => model.symbol == symbol) else panic("unknown unit {symbol}")
  value = number.replace(",", "").to_float() else panic("not a number: {number}")
  (value - unit.zero) * unit.size
}

fn expect_close(found: F64, original: Written, unit: Model) {
  error = found - in_base_units(original.printed(), unit.symbol)

  // The last factor allows for the floats' own rounding.
  expect error.abs() <= original.step() * unit.size / 2.0 * 1.000001
}

fn source(is_metric: Bool, index: UnitIndex) -> (Model, System) {
  if is_metric { (metric[index], :customary) } else { (customary[index], :metric) }
}

test "an amount stays within half of its last digit" (
  amount: Written,
  is_metric: Bool,
  index: UnitIndex,
) {
  (unit, system) = source(is_metric, index)
  output = converted("{amount.printed()} {unit.symbol} wide", system, :replace)
  words = output.words().list()
  expect words[1] != unit.symbol
  var total = in_base_units(words[0], words[1])
  if words.size > 3 { total += in_base_units(words[2], words[3]) }
  expect_close(total, amount, unit)
}

test "a range keeps one unit, its precision and its order" (
  low: Written,
  far: Written?,
  is_metric: Bool,
  index: UnitIndex,
) {
  // Ends that differ only in their last digit are the likeliest to meet.
  high = far else Written { ..low, digits: low.digits - low.digits.sign() }
  (unit, system) = source(is_metric, index)
  text = "{low.printed()} {unit.symbol} to {high.printed()} {unit.symbol} wide"
  output = converted(text, system, :replace)
  [first, first_unit, "to", second, second_unit, "wide"] =
    output.words().list() else panic("{output}")
  expect first_unit == second_unit and first_unit != unit.symbol

  (start, end) = (in_base_units(first, first_unit), in_base_units(second, second_unit))
  expect_close(start, low, unit)
  expect_close(end, high, unit)
  (was_start, was_end) =
    (in_base_units(low.printed(), unit.symbol), in_base_units(high.printed(), unit.symbol))
  if was_start < was_end { expect start < end }
  if was_start > was_end { expect start > end }
}
