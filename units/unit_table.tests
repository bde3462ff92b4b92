fn length(system: System, size: Str, symbol: Str, name: Str) -> UnitRow {
  UnitRow {
    quantity: :length,
    system,
    size,
    symbols: [symbol],
    names: [Name { singular: name, plural: "{name}s" }],
  }
}

fn sample_rows() -> List<UnitRow> {
  [
    length(:metric, "1", "m", "meter"),
    length(:metric, "1000", "km", "kilometer"),
    length(:metric, "1/100", "cm", "centimeter"),
    length(:customary, "1609.344", "mi", "statute mile"),
    UnitRow { ..length(:customary, "0.9144", "yd", "yard"), prefers: ["m"] },
  ]
}

test "symbols are read exactly, and names in any case or spacing" {
  units = UnitTable(sample_rows())
  expect units.read_unit("mi away")?.text == "mi"
  expect units.read_unit("Statute\n  Miles.")?.form == :plural
  expect units.read_unit(each("M", "min", "mé", "statute\n\nmiles", "")) is none
}

test "the target is the largest unit of which there's at least one" {
  units = UnitTable(sample_rows())
  (meters, symbol) = each((0, "cm"), (1, "m"), (999, "m"), (1000, "km"))
  expect units.target(units.units[3], :metric, Ratio(meters)) is some(unit)
    and unit.row.symbols[0] == symbol
}

test "a preferred unit wins, whatever the amount" {
  units = UnitTable(sample_rows())
  expect units.target(units.units[4], :metric, Ratio(each(0, 5000)))?.id == 0
}

test "a faulty row is refused" {
  rod = length(:customary, "5.0292", "rd", "rod")
  (row, fault) = each(
    (UnitRow { ..rod, names: [] }, Fault.no_name),
    (UnitRow { ..rod, size: "0" }, Fault.bad_size),
    (UnitRow { ..rod, size: "long" }, Fault.bad_size),
    (UnitRow { ..rod, zero: "3" }, Fault.bad_zero),
    (UnitRow { ..rod, symbols: [""] }, Fault.bad_spelling("")),
    (UnitRow { ..rod, symbols: ["2r"] }, Fault.bad_spelling("2r")),
    (UnitRow { ..rod, symbols: ["rd (US)"] }, Fault.bad_spelling("rd (US)")),
    (UnitRow { ..rod, symbols: ["Yard"] }, Fault.repeated_spelling("Yard")),
    (UnitRow { ..rod, prefers: ["kg"] }, Fault.bad_reference("kg")),
    (UnitRow { ..rod, subunit: "yd" }, Fault.bad_reference("yd")),
  )
  expect UnitTable(sample_rows() + [row]) fails TableError { row: 5, fault: found }
    and found == fault
}
