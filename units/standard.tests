import ../numbers/ratio { Ratio }
import ./unit_table { UnitTable }

// These are the relations that define the units, and not copies of the table's numbers.
const definitions: List<(Text, Text, Text)> = [
  ("cm", "10", "mm"),
  ("m", "100", "cm"),
  ("km", "1000", "m"),
  ("in", "25.4", "mm"),
  ("ft", "12", "in"),
  ("yd", "3", "ft"),
  ("mi", "1760", "yd"),
  ("m²", "10000", "cm²"),
  ("ha", "10000", "m²"),
  ("km²", "100", "ha"),
  ("sq in", "6.4516", "cm²"),
  ("sq ft", "144", "sq in"),
  ("sq yd", "9", "sq ft"),
  ("acre", "43560", "sq ft"),
  ("sq mi", "640", "acre"),
  ("L", "1000", "mL"),
  ("m³", "1000", "L"),
  ("cu ft", "28316.846592", "mL"),
  ("gal", "231/1728", "cu ft"),
  ("cu yd", "27", "cu ft"),
  ("gal", "4", "qt"),
  ("qt", "2", "pint"),
  ("pint", "2", "cup"),
  ("cup", "8", "fl oz"),
  ("fl oz", "2", "tbsp"),
  ("tbsp", "3", "tsp"),
  ("kg", "1000", "g"),
  ("tonne", "1000", "kg"),
  ("lb", "453.59237", "g"),
  ("lb", "16", "oz"),
  ("st", "14", "lb"),
  ("short ton", "2000", "lb"),
  ("m/s", "3600/1000", "km/h"),
  ("ft/s", "0.3048", "m/s"),
  ("mph", "5280/3600", "ft/s"),
  ("MPa", "1000", "kPa"),
  ("psi", "4.4482216152605/0.64516", "kPa"),
]

test "each unit has the size that defines it" {
  units = UnitTable(rows())
  for (whole, count, part) in definitions {
    expect units.read_unit(whole) is some(large)
      and units.read_unit(part) is some(small)
      and Ratio.parse(count) is some(times)
      and large.unit.size.equals(small.unit.size.times(times))
  }
}
