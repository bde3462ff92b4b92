// The everyday metric and US customary units, with their exact legal sizes.

import ./standard_cues as cues
import ./unit_table { Ambiguity, Name, Quantity, UnitRow }

pub fn rows() -> List<UnitRow> {
  lengths() + areas() + volumes() + masses() + speeds() + pressures() + temperatures()
}

// In meters.
fn lengths() -> List<UnitRow> {
  [
    metric(:length, "0.001", ["mm"], ["millimeter", "millimetre"], ["in"]),
    metric(:length, "0.01", ["cm"], ["centimeter", "centimetre"], ["in"]),
    metric(:length, "1", ["m"], ["meter", "metre"], ["in", "ft"], cues.meter),
    metric(:length, "1000", ["km", "kms"], ["kilometer", "kilometre"], ["mi"]),
    us(
      :length,
      "0.0254",
      ["in", "\u{2033}"] + cues.inch_marks,
      ["inch/inches"],
      ["mm", "cm"],
      cues.inch,
    ),
    us(
      :length,
      "0.3048",
      ["ft", "′", "'", "’"],
      ["foot/feet"],
      ["cm", "m"],
      cues.foot,
      subunit: "in",
    ),
    us(:length, "0.9144", ["yd", "yds"], ["yard"], ["m"]),
    us(:length, "1609.344", ["mi"], ["mile"], ["m", "km"]),
  ]
}

// In square meters.
fn areas() -> List<UnitRow> {
  [
    metric(
      :area,
      "0.0001",
      ["cm²", "cm2", "sq cm"],
      ["square centimeter", "square centimetre"],
      ["sq in"],
    ),
    metric(:area, "1", ["m²", "m2", "sq m"], ["square meter", "square metre"], ["sq ft"]),
    metric(:area, "10000", ["ha"], ["hectare"], ["ac"]),
    metric(
      :area,
      "1000000",
      ["km²", "km2", "sq km"],
      ["square kilometer", "square kilometre"],
      ["sq mi"],
    ),
    us(:area, "0.00064516", ["sq in", "sq. in", "in²"], ["square inch/square inches"], ["cm²"]),
    us(
      :area,
      "0.09290304",
      ["sq ft", "sq. ft", "sqft", "ft²"],
      ["square foot/square feet"],
      ["m²"],
    ),
    us(:area, "0.83612736", ["sq yd", "yd²"], ["square yard"], ["m²"]),
    us(:area, "4046.8564224", ["ac"], ["acre"], ["m²", "ha"]),
    us(:area, "2589988.110336", ["sq mi", "sq. mi", "mi²"], ["square mile"], ["km²"]),
  ]
}

// In liters.
fn volumes() -> List<UnitRow> {
  [
    metric(:volume, "0.001", ["mL", "ml"], ["milliliter", "millilitre"], ["tsp", "tbsp", "fl oz"]),
    metric(:volume, "1", ["L", "l"], ["liter", "litre"], ["fl oz", "qt", "gal"]),
    metric(:volume, "1000", ["m³", "m3"], ["cubic meter", "cubic metre"], ["cu ft"]),
    us(:volume, "3.785411784/768", ["tsp"], ["teaspoon"], ["mL"]),
    us(:volume, "3.785411784/256", ["tbsp", "Tbsp"], ["tablespoon"], ["mL"]),
    us(:volume, "3.785411784/128", ["fl oz", "fl. oz"], ["fluid ounce"], ["mL", "L"]),
    us(:volume, "3.785411784/16", [], ["cup"], ["mL", "L"]),
    us(:volume, "3.785411784/8", [], ["pint"], ["mL", "L"]),
    us(:volume, "3.785411784/4", ["qt"], ["quart"], ["mL", "L"]),
    us(:volume, "3.785411784", ["gal"], ["gallon"], ["L"]),
    us(:volume, "28.316846592", ["cu ft", "cu. ft", "ft³"], ["cubic foot/cubic feet"], ["L", "m³"]),
    us(:volume, "764.554857984", ["cu yd", "yd³"], ["cubic yard"], ["m³"]),
  ]
}

// In kilograms.
fn masses() -> List<UnitRow> {
  [
    metric(:mass, "0.001", ["g"], ["gram"], ["oz", "lb"]),
    metric(:mass, "1", ["kg", "kgs"], ["kilogram", "kilo"], ["lb"]),
    metric(:mass, "1000", [], ["tonne", "metric ton"], ["short ton"]),
    us(:mass, "0.45359237/16", ["oz"], ["ounce"], ["g", "kg"]),
    us(:mass, "0.45359237", ["lb", "lbs"], ["pound"], ["g", "kg"], cues.pound, subunit: "oz"),
    us(:mass, "6.35029318", ["st"], ["stone/stone"], ["kg"], cues.stone, subunit: "lb"),
    us(:mass, "907.18474", [], ["short ton", "ton"], ["tonne"]),
  ]
}

// In kilometers per hour.
fn speeds() -> List<UnitRow> {
  [
    metric(
      :speed,
      "1",
      ["km/h", "km/hr", "kph"],
      ["kilometer per hour/kilometers per hour", "kilometre per hour/kilometres per hour"],
      ["mph"],
    ),
    metric(
      :speed,
      "3.6",
      ["m/s"],
      ["meter per second/meters per second", "metre per second/metres per second"],
      ["ft/s"],
    ),
    us(:speed, "1.609344", ["mph", "MPH", "mi/h"], ["mile per hour/miles per hour"], ["km/h"]),
    us(:speed, "1.09728", ["ft/s"], ["foot per second/feet per second"], ["m/s"]),
  ]
}

// In pascals.
fn pressures() -> List<UnitRow> {
  [
    metric(:pressure, "1000", ["kPa"], ["kilopascal"]),
    metric(:pressure, "1000000", ["MPa"], ["megapascal"]),
    us(
      :pressure,
      "4.4482216152605/0.00064516",
      ["psi", "PSI"],
      ["pound per square inch/pounds per square inch"],
    ),
  ]
}

// In degrees Celsius.
fn temperatures() -> List<UnitRow> {
  celsius = metric(
    :temperature,
    "1",
    ["°C", "° C", "ºC", "℃", "C"],
    degrees(["Celsius", "centigrade", "C"]),
    [],
    cues.degree,
  )
  fahrenheit = us(
    :temperature,
    "5/9",
    ["°F", "° F", "ºF", "℉", "F"],
    degrees(["Fahrenheit", "F"]),
    [],
    cues.degree,
  )
  [celsius, UnitRow { ..fahrenheit, zero: "32" }]
}

fn degrees(scales: [Text]) -> List<Text> {
  scales.map(scale => "degree {scale}/degrees {scale}") + ["{scales[0]}/{scales[0]}"]
}

fn metric(
  quantity: Quantity,
  size: Str,
  symbols: [Text],
  names: [Text],
  prefers: [Text] = [],
  ambiguity: Ambiguity = Ambiguity {},
) -> UnitRow {
  UnitRow {
    quantity,
    system: :metric,
    size,
    symbols,
    names: names.map(name => inflect(name)),
    prefers,
    ambiguity,
  }
}

fn us(
  quantity: Quantity,
  size: Str,
  symbols: [Text],
  names: [Text],
  prefers: [Text] = [],
  ambiguity: Ambiguity = Ambiguity {},
  subunit: Text? = none,
) -> UnitRow {
  UnitRow {
    ..metric(quantity, size, symbols, names, prefers, ambiguity),
    system: :customary,
    subunit,
  }
}

// A name takes an s, unless its plural follows a slash.
fn inflect(name: Str) -> Name {
  (singular, plural) = name.cut('/')
  Name { singular, plural: plural else "{singular}s" }
}
