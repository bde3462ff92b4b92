// A word that may belong to another phrase doesn't make a temperature a change, nor the reverse.

import remeasure { Outcome }
import ./helpers { expect_unclear, last_outcome, to_metric, with_metric }

test "a temperature isn't converted as a change for a word that only stands next to it" {
  expect_unclear("Add 110°F water to the yeast.", :metric)
  expect_unclear("Temperatures above 30°C increase mortality.", :customary)
}

fn expect_no_change(text: Str) {
  expect [Outcome.converted("35°C"), Outcome.unclear].has(last_outcome(text, :metric))
}

test "a temperature that describes a thing is never a change, whatever comes before it" {
  lead = each("Add", "another", "use warm", "with cool", "caused by", "rising", "a drop of")
  thing = each("water", "milk", "air", "oil", "day", "nights", "heat", "weather", "temperatures")
  expect_no_change("{lead} 95°F {thing}")
}

test "a threshold is never a change, whatever its sentence goes on to say" {
  lead = each("At", "Above", "below about", "Temperatures over", "A fever of", "Highs of")
  rest = each(
    "more water evaporates",
    "more than half die",
    "less growth occurs",
    "lower yields follow",
    "increase mortality",
    "increases the risk",
    "drops the count",
    "change is slow",
    "changes in texture begin",
  )
  expect_no_change("{lead} 95°F {rest}.")
}

test "a temperature whose cue has another meaning is never a change" {
  expect_no_change(
    each(
      "a pleasantly warm 95°F",
      "This fall 95°F was common.",
      "in the range of 95°F",
      "Reaching 95°F increases the risk.",
    )
  )
}

test "a plain change is still converted beside words such as at, over and add" {
  text = each(
    "Bake at 18°F lower than usual.",
    "Bake at 18°F less.",
    "at 18°F increments from there",
    "At 18°F warming the reefs die.",
    "It's over 18°F warmer today.",
    "It's at least 18°F warmer today.",
    "Add 18°F for a fan oven.",
    "an 18°F drop the next day",
  )
  expect last_outcome(text, :metric) == :converted("10°C")
}

test "a temperature that's refused since it may be a change is still a hint" {
  text = each("It hit 104°F—20°F above normal", "At 20°F higher today") + ", and May had 5°F."
  expect to_metric(text) == text
}

test "a change isn't converted as a temperature for want of a word in a list" {
  expect to_metric("It warms at 18°F per week.") == "It warms at 10°C per week."
  expect to_metric("It will be 27°F or 36°F warmer.") == "It will be 27°F or 20°C warmer."
}

test "a rate is a change, over any time or distance" {
  span = each("second", "minute", "hour", "day", "week", "month", "year", "decade", "century")
  distance = each("mile", "km", "kilometer", "kilometre", "meter", "thousand feet")
  for rate in ["per {span}", "a {span}", "a {span} since then", "per {distance}"] {
    expect to_metric("That's 18°F {rate}.") == "That's 10°C {rate}."
  }

  for time in ["a {span} ago", "a {span} later", "every {span}", "per the recipe"] {
    expect to_metric("That's 95°F {time}.") == "That's 35°C {time}."
  }
}

test "a hedge doesn't hide a cue" {
  hedge = each("or so", "or more", "or less")
  cue = each("warmer", "lower", "above normal", "below the 1991–2020 average")
  expect to_metric("18°F {hedge} {cue}") == "10°C {hedge} {cue}"
  expect to_metric("95°F {hedge} increases risk") == "35°C {hedge} increases risk"
  for stress in ["a full", "a whopping", "a good", "a mere"] {
    expect to_metric("It fell by {stress} 18°F") == "It fell by {stress} 10°C"
    expect to_metric("It hit {stress} 95°F") == "It hit {stress} 35°C"
  }
}

test "the distance between two temperatures is a change, by any name" {
  noun = each("gap", "differential", "gradient", "offset", "deviation", "steps", "intervals")
  expect to_metric("the {noun} of 18°F; at 18°F {noun}") == "the {noun} of 10°C; at 10°C {noun}"
  expect to_metric("accurate to 18°F") == "accurate to 10°C"
  expect_unclear("It runs 25°F too hot.", :metric)
}

test "nothing that's listed with a change is converted as a temperature" {
  others = each("27°F or", "45°F and", "18°F, 27°F or", "18°F, 27°F, and")
  expect to_metric("{others} 36°F warmer") == "{others} 20°C warmer"
  expect with_metric("{others} 36°F warmer") == "{others} 36°F (20°C) warmer"
  expect with_metric("up by 36°F and 27°F") == "up by 36°F (20°C) and 27°F"
  expect to_metric("95°F, or 18°F warmer") == "35°C, or 10°C warmer"
  expect to_metric("68 ± 9°F or 95°F") == "20 ± 5°C or 35°C"
}

test "an average for each day isn't converted as a rate" {
  expect_no_change("It {each("averages", "averaged")} 95°F {each("a day", "per month")}.")
}
