// Two apostrophes or primes are an inch mark.

import random
import remeasure { System }
import ./helpers { expect_left_alone, outcomes, to_metric }
import ./jumble { draw }

const marks: List<Text> = ["''", "’’", "′′"]

test "a doubled mark is inches" {
  expect to_metric("The shelf measures 24{each(marks)} wide.") == "The shelf measures 61 cm wide."
  expect to_metric("He is 5'10'' tall.") == "He is 1.78 m tall."
  expect to_metric("It is 24'' x 36''.") == "It is 61 cm x 91 cm."
}

test "a doubled mark may close a quotation" { expect_left_alone("The ''top 24'' are here.") }

test "a doubled mark closes a quotation even if the marks differ and a word points to inches" {
  (opening, closing) = each(("''", "''"), ("``", "''"), ("‘‘", "’’"), ("’’", "’’"), ("′′", "′′"))
  expect_left_alone("The {opening}top 24{closing} high schools")
}

// The # stands for the mark.
const leads =
  "|It is |width |a |the #top |the #big# |5'|5′ |5 ft |2 to |3# x |3#x|2#-|40° |40° 5' |40°5′"

const numbers = "2|10|24|1.5|3/4|10½|ten|-4"
const tails = "|.| wide| of rain| screen|-long|W|wide|s|x36#| x 3'| to 30# long| (61 cm)| 6|, 2 ft"

test "in any text, a doubled mark is read just as a quotation mark is" (seed: u64) {
  var rng = random.new(seed)
  for _ in 0..50 {
    var template = draw(edit rng, leads)
      + draw(edit rng, numbers)
      + draw(edit rng, "#|#| #")
      + draw(edit rng, tails)

    // An apostrophe may close a quotation that an apostrophe opened, so it needn't be feet there.
    if template.starts_with("the #") { template = template.replace("'", "′") }
    for mark in marks {
      for system in [System.metric, System.customary] {
        text = template.replace("#", mark)
        expect (text, outcomes(text, system))
          == (text, outcomes(template.replace("#", "\""), system))
      }
    }
  }
}
