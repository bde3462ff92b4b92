import remeasure { Placement }
import ./helpers { converted, expect_left_alone, to_customary, to_metric, units, with_metric }
import ./jumble { jumbles }

test "converting a measurement doesn't change how its neighbor is read" {
  expect to_customary("minus 5 and 0 m") == "minus 16 and 0 ft"
  expect to_customary("5 km. 300 m of it is steep.") == "3 mi. 980 ft of it is steep."
  expect with_metric("1.6 oz/2 g (1 cup)") == "1.6 oz (45 g)/2 g (1 cup)"
  expect to_metric(`5 lb"width 4"`) == `2.3 kg"width 10 cm`
  expect_left_alone(`width 2"6 °F`)
}

test "a sentence that a second run would change is left alone, and the others aren't" {
  text = "It's 3 m, 4 in/10 cm. Walk 5 km."
  expect to_customary(text) == "It's 3 m, 4 in/10 cm. Walk 3 mi."
  expect remeasure.find(text, units, :customary)[0].outcome == :unstable
  expect remeasure.find(text, units, :customary)[3].start == 27
}

test "in any jumble, a second run changes nothing" (seed: u64) {
  for text in jumbles(seed) {
    for placement in Placement.all {
      _ = converted(text, :metric, placement)
      _ = converted(text, :customary, placement)
    }
  }
}
