import random
import remeasure { System }
import ./helpers { converted, expect_left_alone, to_customary, to_metric, units, with_metric }

test "converting a measurement doesn't change how its neighbor is read" {
  expect to_customary("minus 5 and 0 m") == "minus 16 and 0 ft"
  expect to_customary("5 km. 300 m of it is steep.") == "3 mi. 980 ft of it is steep."
  expect with_metric("1.6 oz/2 g (1 cup)") == "1.6 oz (45 g)/2 g (1 cup)"
  expect to_metric(`5 lb"width 4"`) == `2.3 kg"width 10 cm`
  expect_left_alone(`width 2"6 °F`)
}

test "a sentence that a second run would change is left alone, and the others aren't" {
  text = "It's 3 m, 4 in/10 cm. Walk 5 km."
  expect to_customary(text) == "It's 3 m, 4 in/10 cm. Walk 3 mi."
  expect remeasure.find(text, units, :customary)[0].outcome == :unstable
  expect remeasure.find(text, units, :customary)[3].start == 27
}

// These are the pieces of a jumble, separated by bars.
const numbers =
  "0|1|2|3|5|6|8|10|11|16|32|70|100|1990|1,500|1.6|1.78|.5|1/2|2½|-4|−40|minus 5|+3|±2|2 million"

const joints = " | | ||-|\n"
const spellings = "mi|miles|Mile|km|ft|ft.|feet|foot|'|in|in.|inches|\"|m|cm|lb|pounds|oz|st|kg|g|°F|°C|F|°|cups|L|sq ft|mph|square-foot|miles-per-hour"
const gaps = " | | |, |, |. |-|–| - | to | to | and | or | x |x| by |/| (|) |)| ± |\n|: |\"|é|"
const words = "between |from |rose |by |weighs |width |a |the |in |about |five | long |-long | warmer |warming to | above | over the 1990 mean | of | tall |. The |\n\n"

fn pick(edit rng: random.Rng, choices: Str) -> Text {
  all = choices.split('|').list()
  all[rng.below(all.size)]
}

fn jumble(edit rng: random.Rng) -> Text {
  var text = ""
  for _ in 0..=rng.below(4) {
    if rng.below(3) == 0 { text.add(pick(edit rng, words)) }
    text.add(pick(edit rng, numbers))
    if rng.below(4) > 0 {
      text.add(pick(edit rng, joints))
      text.add(pick(edit rng, spellings))
    }

    text.add(pick(edit rng, gaps))
  }

  text
}

test "in any jumble, a second run changes nothing, and parentheses are all that's added" (
  seed: u64,
) {
  var rng = random.new(seed)
  for _ in 0..10 {
    text = jumble(edit rng)
    for system in [System.metric, System.customary] {
      _ = converted(text, system, :replace)
      var output = converted(text, system, :parentheses)
      for found in remeasure.find(text, units, system) {
        :converted(conversion) = found.outcome else continue
        expect output[found.end..].trim_prefix("-long").starts_with(" ({conversion})")
        output = output[..found.end] + output[found.end..].replace_first(" ({conversion})", "")
      }

      expect output == text
    }
  }
}
