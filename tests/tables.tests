import remeasure { Ambiguity, Table, TableError, UnitRow }
import ./helpers { furlong }

test "a caller can add a unit" {
  units = Table(remeasure.standard_rows() + [furlong])
  expect remeasure.convert("6 furlongs", units, :metric) == "6 furlongs (1.2 kilometers)"
  expect remeasure.convert("six furlongs", units, :metric) == "six furlongs (1.2 kilometers)"
}

test "a caller can add a system" {
  units = Table(remeasure.standard_rows() + [UnitRow { ..furlong, system: :other("racing") }])
  expect remeasure.convert("1.5 mi; 800 m", units, :other("racing"), :replace)
    == "12 furlongs; 4 furlongs"
}

test "a caller can say that a word is always a unit" {
  var rows = remeasure.standard_rows()
  for edit row in rows {
    if row.symbols.has("lb") { row.ambiguity = Ambiguity {} }
  }

  expect remeasure.convert("2 pounds beef", Table(rows), :metric, :replace) == "900 grams beef"
}

test "an empty table converts nothing" {
  expect remeasure.convert("10 miles", Table([]), :metric) == "10 miles"
}

test "a faulty table says what's wrong" {
  expect Table([furlong, furlong]) fails TableError(error)
    and "{error}" == `unit row 1: "furlongs" already means another unit`
}
