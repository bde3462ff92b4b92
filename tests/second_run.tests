import remeasure { Placement, System }
import ./helpers { converted, expect_left_alone, to_customary, to_metric, units, with_metric }
import ./jumble { jumbles }

test "converting a measurement doesn't change how its neighbor is read" {
  expect to_customary("minus 5 and 0 m") == "minus 16 and 0 ft"
  expect to_customary("5 km. 300 m of it is steep.") == "3 mi. 980 ft of it is steep."
  expect with_metric("1.6 oz/2 g (1 cup)") == "1.6 oz (45 g)/2 g (1 cup)"
  expect to_metric(`5 lb"width 4"`) == `2.3 kg"width 10 cm`
  expect_left_alone(`width 2"6 °F`)
}

test "a sentence that a second run would change is left alone, and the others aren't" {
  text = "It's 3 m, 4 in/10 cm. Walk 5 km."
  expect to_customary(text) == "It's 3 m, 4 in/10 cm. Walk 3 mi."
  expect remeasure.find(text, units, :customary)[0].outcome == :unstable
  expect remeasure.find(text, units, :customary)[3].start == 27
}

test "a sentence is left alone if its conversion would join it to the one before" {
  text = "It was cold. Minus -5°C."
  expect to_customary(text) == text
  expect remeasure.find(text, units, :customary)[0].outcome == :unstable
}

test "any unit is converted at the end of a sentence, and still ends it" {
  row = each(remeasure.standard_rows())
  (system, small) = if row.system == :metric {
    (System.customary, "2°C")
  } else {
    (System.metric, "2°F")
  }

  for spelling in row.symbols + row.names.map(name => name.plural) {
    if row.ambiguity.words.has(spelling) { continue }
    for ending in [". ", "? ", "\n\n"] {
      (first, second) = ("Warming gave us 200 {spelling}{ending}", "It was {small}.")
      for placement in Placement.all {
        (one, two) = (converted(first, system, placement), converted(second, system, placement))
        expect one != first and two != second
        expect converted(first + second, system, placement) == one + two
      }
    }
  }
}

test "in any jumble, a second run changes nothing" (seed: u64) {
  for text in jumbles(seed) {
    for placement in Placement.all {
      _ = converted(text, :metric, placement)
      _ = converted(text, :customary, placement)
    }
  }
}
