// A unit's name may have hyphens between its words.

import remeasure { Ambiguity, Finding, Name, Placement, System, Table, UnitRow }
import ./helpers { to_metric, with_customary, with_metric }

test "a hyphenated name is read whole, and its result is hyphenated" {
  expect with_metric("A 2,400-square-foot house.")
    == "A 2,400-square-foot (220-square-meter) house."
  expect with_metric("A 55-mile-per-hour limit.")
    == "A 55-mile-per-hour (89-kilometer-per-hour) limit."
  expect to_metric("A 55-mile-per-hour limit.") == "An 89-kilometer-per-hour limit."
  expect with_customary("A 75-square-meter flat.") == "A 75-square-meter (810-square-foot) flat."
}

fn length(system: System, size: Str, name: Str) -> UnitRow {
  UnitRow { quantity: :length, system, size, names: [Name { singular: name, plural: "{name}s" }] }
}

const rows = remeasure.standard_rows() + [
  length(:customary, "1852", "nautical mile"),
  length(:customary, "5", "Old English rod"),
  length(:customary, "2", "sea-going long fathom"),
]

const own = Table(rows)

test "any name of several words converts the same with hyphens as with spaces" {
  row = each(rows)
  system = if row.system == :metric { System.customary } else { System.metric }
  names = row.names.map(name => name.singular) + row.names.map(name => name.plural)
  for spaced in names + names.map(name => name.upper_ascii()) {
    if not spaced.has(' ') { continue }
    for lead in ["1.0-", "1.0 ", "0.5- to 1.0-"] {
      [Finding { outcome: :converted(plain), .. }] =
        remeasure.find(lead + spaced, own, system) else panic("{spaced} isn't converted")
      text = lead + spaced.replace(" ", "-")
      unit_start = plain.bytes.find_last_where(byte => byte.is_digit()) else panic("{plain}")
      result = plain[..unit_start + 2] + plain[unit_start + 2..].replace(" ", "-")
      expect remeasure.find(text, own, system)
        == [Finding { start: 0, end: text.size, outcome: :converted(result) }]
      for placement in Placement.all {
        once = remeasure.convert(text, own, system, placement)
        expect remeasure.convert(once, own, system) == once
      }
    }
  }
}

test "a hyphenated name keeps its capitals, and may wrap a line" {
  expect to_metric("A 55-Mile-per-Hour Limit") == "An 89-Kilometer-per-Hour Limit"
  expect to_metric("a 2,400-square-\nfoot house") == "a 220-square-meter house"
  expect remeasure.convert("2 Old-English-rods", own, :metric, :replace) == "10 meters"
}

test "a name's own hyphen is no style, and tells it from another name" {
  units = Table([
    length(:metric, "1", "plain meter"),
    length(:customary, "2", "sea mile"),
    length(:customary, "3", "sea-mile"),
  ])
  expect remeasure.convert("2 sea miles; 2 sea-miles", units, :metric, :replace)
    == "4 plain meters; 6 plain meters"
}

test "a name that may be prose still needs context with hyphens" {
  ambiguity = Ambiguity { words: ["long shots"], cues_after: ["away"] }
  units = Table(rows + [UnitRow { ..length(:customary, "300", "long shot"), ambiguity }])
  expect remeasure.convert("2 long-shots won; 2 long-shots away", units, :metric, :replace)
    == "2 long-shots won; 600 meters away"
}
