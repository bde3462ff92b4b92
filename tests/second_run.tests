import ./helpers { expect_left_alone, to_customary, to_metric, with_metric }

test "converting a measurement doesn't change how its neighbor is read" {
  expect to_customary("minus 5 and 0 m") == "minus 16 and 0 ft"
  expect to_customary("5 km. 300 m of it is steep.") == "3 mi. 980 ft of it is steep."
  expect with_metric("1.6 oz/2 g (1 cup)") == "1.6 oz (45 g)/2 g (1 cup)"
  expect to_metric(`5 lb"width 4"`) == `2.3 kg"width 10 cm`
  expect_left_alone(`width 2"6 °F`)
}
