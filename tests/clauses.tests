// Only the words of a temperature's own clause can make it a change.

import ./helpers { to_metric, with_metric }

test "the next step of a recipe doesn't make a temperature a change" {
  expect with_metric("- Preheat oven to 350°F\n- Drop spoonfuls on a tray")
    == "- Preheat oven to 350°F (177°C)\n- Drop spoonfuls on a tray"
}

test "nor does a remark after a dash" {
  expect to_metric("It hit 95°F - hotter than ever.") == "It hit 35°C - hotter than ever."
}
