// Only the words of a temperature's own clause can make it a change.

import ./helpers { expect_unclear, to_metric, with_metric }

test "the next step of a recipe doesn't make a temperature a change" {
  expect with_metric("- Preheat oven to 350°F\n- Drop spoonfuls on a tray")
    == "- Preheat oven to 350°F (177°C)\n- Drop spoonfuls on a tray"
}

test "a remark after a dash doesn't make a temperature a change" {
  expect to_metric("It hit 95°F - hotter than ever.") == "It hit 35°C - hotter than ever."
}

const cues_after: List<Text> = [
  "warmer than Cairo",
  "more rain is due",
  "lower humidity later",
  "drop spoonfuls on a tray",
  "change oil",
  "above the average",
  "over the record",
  "of warming",
  "per hour",
]

const clause_breaks: List<Text> = [
  ", ", "; ", " - ", " -- ", "--", " – ", "—", " -\n", "\n- ", "\r\n  * ", "\n• ", "\n\n",
]

test "no later word reaches back past the end of a clause" {
  cue = each(cues_after)
  for gap in clause_breaks {
    expect to_metric("It hit 95°F{gap}{cue}") == "It hit 35°C{gap}{cue}"
  }

  line = cue[..1].upper_ascii() + cue[1..]
  expect to_metric("It hit 95°F\n{line}") == "It hit 35°C\n{line}"
}

test "no earlier verb reaches past the end of a clause" {
  lead = each("Temperatures are rising", "Prices are up", "Let it cool", "A storm went by")
  for gap in clause_breaks {
    expect to_metric("{lead}{gap}95°F now") == "{lead}{gap}35°C now"
  }
}

test "a noun reaches what it labels, and not the next item of a list" {
  gap = each(": ", " - ", ":\n- ")
  expect to_metric("Change{gap}18°F") == "Change{gap}10°C"
  expect to_metric("- No change\n- 95°F") == "- No change\n- 35°C"
}

test "a clause goes on past a wrapped line, a hyphen or emphasis" {
  cue = each(cues_after)
  for gap in [" ", "\n", "\r\n  ", "-", "* ", " *", "\n**"] {
    expect to_metric("It was 18°F{gap}{cue}") == "It was 10°C{gap}{cue}"
  }

  expect to_metric("18°F\n{cue.upper_ascii()}") == "10°C\n{cue.upper_ascii()}"
}

test "a change after a dash doesn't make the temperature before it one" {
  expect_unclear("It hit 104°F—20°F above normal.", :metric)
}

test "a temperature that leads to a change is never converted as one" {
  cue = each("above normal", "below the 1991–2020 average", "colder than usual")
  link = each("—", " — ", " – ", " - ", "--", " -- ")
  for (level, change) in [(104, 20), (68, 9), (31, 30), (-20, 15), (-5, 30)] {
    expect_unclear("It hit {level}°F{link}{change}°F {cue}.", :metric)
  }

  expect_unclear("It fell from 68°F to 10°F {cue}.", :metric)
}

test "a rising range of changes is still converted" {
  link = each("–", " - ", " to ")
  expect to_metric("from 9°F{link}18°F above normal") == "from 5°C{link}10°C above normal"
}
