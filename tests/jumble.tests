// Draws texts that are packed with numbers, units and the words around them.

import random

// These are the pieces of a jumble, separated by bars.
const numbers = "0|1|2|3|5|6|8|10|11|16|32|70|100|1990|1,500|1.6|1.78|.5|1/2|2½|-4|−40|minus 5|+3|±2|± 1|+-3|68/72|2 4/8|6,000|2 million"

const spelled = "one|two|Five|twelve|twenty|twenty-six|minus ten|a hundred|A thousand|three hundred|hundred|two million|half|half a|a half|A quarter|a third of a|two-thirds|3/4 of an|two and a half|a|An|two point five|several hundred"

const joints = " | | ||-|\n"
const spellings = "mi|miles|Mile|km|ft|ft.|feet|foot|'|in|in.|inches|\"|m|cm|lb|pounds|oz|st|kg|g|°F|°C|F|°|cups|L|sq ft|mph|square-foot|miles-per-hour"
const gaps = " | | |, |, |. |-|–| - | to | to | and | or | x |x| by |/| (|) |)| ± |\n|: |\"|é|--|\n- | to just over |/gas | reps || and a half |-and-a-half "
const words = "between |from |rose |by |weighs |width |a |the |in |about |five | long |-long | warmer |warming to | above | over the 1990 mean | of | tall |at | or so | a day| water |Room |. The |? A |. Minus |U.S. |Dr. No |E. |an |\n\n"

// `choices` are separated by bars.
pub fn draw(edit rng: random.Rng, choices: Str) -> Text {
  all = choices.split('|').list()
  all[rng.below(all.size)]
}

fn jumble(edit rng: random.Rng, has_words: Bool) -> Text {
  var text = ""
  for _ in 0..=rng.below(4) {
    if rng.below(3) == 0 { text.add(draw(edit rng, words)) }
    text.add(draw(edit rng, if has_words and rng.below(3) > 0 { spelled } else { numbers }))
    if rng.below(4) > 0 {
      text.add(draw(edit rng, joints))
      text.add(draw(edit rng, spellings))
    }

    text.add(draw(edit rng, gaps))
  }

  text
}

pub fn jumbles(seed: u64) -> List<Text> {
  var rng = random.new(seed)
  List.filled_by(20, index => jumble(edit rng, has_words: index >= 10))
}
