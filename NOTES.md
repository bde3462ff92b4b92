# Notes

## Rules that must always hold
README.md gives the limits of these.
1. Running it twice never adds a second conversion.
2. Every result lies within the precision that my digits implied.
3. Both ends of a range come out in the same unit, and in the order that I wrote them, also where
   one is read from "a foot", and across words such as "just over".
4. A word that may be ordinary prose, such as "in", is left alone without supporting context.
5. A change of temperature is never converted as if it were a temperature, nor the reverse. So a
   small temperature in a sentence that hints at a change is converted as a change or reported as
   unclear, unless it's in a phrase that holds both. And a temperature is never converted as a
   change only because it's close in size to the change before "to just over" or the like.
6. The rest of my text stays as I wrote it, with either placement, apart from an "a" or "an" before
   a replaced number. That includes each label, count and date that README.md's rules name. After a
   month, only a number that could be a day or a year is taken for a date.
7. What's refused is left exactly as written, and reported as unclear.
8. An amount in words gets the same figure and unit as that amount in digits.
9. A number in words or a list is converted whole or not at all, and a total that README.md's rule
   names is never converted without its share.
10. With first mentions only, a first mention gets just the conversion that it gets otherwise.

## Other rules
These are the rules that neither SPEC.md nor README.md gives.

### Results
- Precision is strict, so 375°F becomes 190.6°C. "About" doesn't loosen it. A range's equal ends
  keep their own precision, so "3 mi to 3.0 mi" becomes "5 km to 4.8 km".
- A result keeps the original's symbol or name, spacing, hyphens, capitals and thousands commas. It
  keeps "million" if there's still at least one, and no earlier number would wrongly seem to share
  it. Fractions become decimals.
- A single result of 1 to 10 feet or pounds is a compound if its precision suits one.
- A measurement with a conversion beside it is left alone, in either direction and either
  placement. A writer's own conversion in brackets isn't corrected. It may give a weight for a
  volume or the reverse, but no other kind of quantity.
- What would be `:unclear` is `:already_converted`, `:may_be_prose` or `:already_in_system` where
  any other amount would be. That goes for a total, an amount that's tied to a date or a label, and
  each end of a refused pair.

### Units
- The standard gallons, pints and tons are US ones. British text needs its own rows, as do results
  that are spelled "metre".
- A unit's name is read with hyphens between its words, in a caller's table too, and the result's
  name is then hyphenated throughout. Symbols are matched exactly, so "sq-ft" isn't read.
- These need context: `in` apart from its number, `m` touching it, `pound`, `stone`, `st`, a bare
  `C` or `F`, and quotation marks. No other unit does, and "a 50-pound" is a weight unless a listed
  word for money is near.
- The words that show "two feet" to be a unit are the standard table's for "in", with any table.
- The first half of a doubled `'`, `’` or `′` is no unit, in a caller's table too.
- Degrees without a scale, an angle's minutes and seconds, decimal commas, and units that the table
  lacks, such as lb/ft and ft2, aren't read.

### Sentences
- A sentence ends at a blank line, or at ".", "!" or "?" before a space and a capital. The period of
  an initial or a title, as in "U.S." and "Dr.", doesn't end one. So a hint may carry on into a
  sentence that follows "U.S." or a closing quote, or that starts with a number in digits or
  words. A unit's spelling, or the end of one such as "°R", isn't an initial.
- The period of "5 ft." belongs to the unit if a lower-case word, a comma, a semicolon or a hyphen
  comes next.

### Numbers
- "Hundred" and the like need no count, as in "the last hundred yards". After digits they're
  `:unclear`, and "per thousand feet" is left alone.
- "Two or three hundred thousand" starts at 200,000, and "two or three hundred million" at 200
  million.
- Two numbers in words with just a space between them are `:unclear`, unless the first is a count
  before a hyphenated amount, a label, or prose such as "each one" or "the third quarter". So are
  "two thousand, five hundred miles", "two miles and a quarter" and "forty below zero Fahrenheit".
- "One" is a pronoun in "no one", "the long one - 5 miles" and "buy the 5 lb one", and joins
  nothing.
- Two numbers with a slash are a fraction only if it's a usual one, such as 1/25, 3/8 or "2/10
  mile", and for a temperature only 1/2. Others, such as "68/72°F", are `:unclear`. README.md allows
  more right after a whole number, which means with a space or a hyphen between them, and not "and".
- What can be read in two ways is `:unclear`. Examples are "10°F below zero", "12 500 miles", "2 - 8
  oz cans", "5 ft 10–12 in", "5-6,000 ft" and "1.5 x 10-3 m". So is an amount that a bare number may
  belong to, as in "100 mm ± 2", "1 m 80" and "5 to just over 10 miles".

### Ranges and lists
- Lists ("5, 10 or 15 miles") and tolerances ("100 ± 0.5 mm") share one unit, as ranges do.
- A refused list is one finding, from its first number. Its last item may be a range or a set of
  dimensions. A price, a code such as "I-95", a time of day and a date in digits are no part of it.
- After "between", the "and" in "five hundred and two thousand feet" parts two ends. If it can't be
  read as a rising range, and there's no second end, it's `:unclear`. So is "two or three tenths of
  a mile".
- A hyphen between two numbers in words makes a range if the second is greater, and is at most ten
  or twice the first. So "two-three miles" is one, and "two-fifty miles" is `:unclear`.
- A fraction in words doesn't start a range after "by" or "in" if the other end is one or more, nor
  does "the third quarter". One with no top doesn't if the other end is ten or more.
- "Up to" and "down to" join "a foot" to a range as "to" does, and "through" doesn't. It's compared
  with the nearest amount, which may be another such end, as in "an inch to a foot to 18 inches".
  After a fraction that isn't read with it, as in "1/2 a mile to 2 miles", it's `:unclear`.
- An amount in another system counts as equal to "a yard" if it's a yard rounded at its last digit
  other than a placeholding zero, and within 5%. So "90 centimeters to a yard" is no range.
- If rounding would bring an amount within twenty times "a foot" that it's joined to, its sentence
  is `:unstable`. So is one that opens with such a range and has a period inside the other end's
  unit, as in "A cup to 12 fl. oz".
- A range that "just over" or the like parts is two findings, and its "a foot" isn't taken for
  prose. An end that's left alone with the other is given the same reason. If one is already in the
  target system, but not in the unit that the range would get, the other is `:unclear`. Both are if
  the range would be without those words.
- Those words may also follow "through". They may follow a dash if the range rises and isn't of
  temperatures, and they're more than just "at" or "in". They make no range if they end with "a", or
  with "a" and one word before a hyphenated amount, as in "2 cups to a deep 3-quart pot".

### Compounds
- In a compound of three parts, the smaller unit is its last and the larger is its first. So "2 yd
  1 ft 6 in to 20 in" is `:unclear`.
- Feet right after miles are `:unclear` even if inches follow. The fraction in "6 ft 0 1/2 in" isn't
  a lone one, nor is a decimal.
- A unit of time after a bare number may be singular or short, as "hr" is, and may end a range, as
  in "1 foot 3 or 4 days ago". A hyphen before a word such as "tall" or "to" still leaves inches.

### Dates, labels, counts and shares
- A "~" parts a day from its month, as a colon, a bracket or a dash does. Each of those parts a year
  from a short month, a day or a word such as "mid". So does a period before a capital, as in "in
  May. Five to ten miles". A day may be padded, in words, or a span such as "5-6". The comma before
  its year is optional.
- After a month, a number with degrees or a "million" is an amount, as in "January 5° to 10°F". So
  is "two thousand", since a year is in digits. A year's sign is ignored, as in "January -2019".
- A year with a unit after it is `:unclear` if that's a plural name or may be prose, as in "in early
  2019 miles of beach" and "the end of 2000 feet of rope". "The end of 2000 ft" is converted. After
  "in", "since", "during" or "until", only a plural name makes it `:unclear`. After "by" it's an
  amount, as in "missed by 1500 miles".
- The finding of an amount that a dash ties to a date or a label starts after the dash. One that's
  tied to a month alone or to a date in digits, as in "July-70°F", is taken for part of a code, and
  has no finding.
- The "21st" of "Aug. 21st" joins no range or compound as stones. Before a year it's never
  converted.
- Only space or Markdown's emphasis may part a label from its noun, so "Room: 100 - 500 sq ft" is a
  range.
- A count may be joined by "x", "×" or "by", and is context enough for a unit, as in "10x100m
  sprints". Bare numbers before it stay too, as in "3 x 10 x 100 m sprints". A compound's last part
  isn't one, as in "2 ft 6 x 3 ft intervals".
- A share may be in dozens, and one whose words can't be read whole, such as "two point five", is
  taken to be small enough. "Several hundred" counts as 100. A decimal isn't a fraction below one,
  so the total in "0.5 of the 10 miles" is `:unclear`. A price, a code such as "I-95", and "no one"
  aren't shares.

### Temperatures
- A temperature above or below a baseline, such as an average, is a change. The baseline may be
  dated by a year, a decade, a span of years, or words such as "30-year" or "20th century".
- "Over" or "under" makes a change only if it leads to an average, a norm, a record or the like. A
  stretch of time isn't one, even in "2°C over last year", and nor is "under normal pressure".
- A rate, such as "2°C per week" or "0.2°C a decade", is a change. A temperature that's listed with
  a change, as in "10°F or 20°F warmer", is `:unclear`.
- A comma parts the words of a hint, so "5°C, above the forecast" has none.
- A dash or a bullet ends a clause, so "95°F - hotter than ever" is a temperature. So is one that
  ends a line, if the next opens with a capital, as in "Lower humidity later".
- In "a rise of 12°C to just over 20°C", the noun may be "rise", "drop", "fall", "increase",
  "decrease", "jump", "decline", "reduction", "change", "warming" or "cooling". It counts anywhere
  in the six words before the amount, so both ends of "climate change brings swings of 40°F to just
  over 70°F" are `:unclear`. A "±" before the second end makes it a change.
- A change and the temperature that it led to are compared with their signs, and by size if their
  scales differ. So "will change by -5°C to 3°C" is `:unclear`.
- "Minus 10-15°C" is `:unclear` even where it's a change, or has "~" for its dash.

### First mentions
- A range that "just over" or the like parts into two findings is compared whole, with an "a" or
  without. Both ends are repeats, or neither is.
- A measurement that the writer converted is a first mention if that agrees with ours, however it's
  worded or rounded. So "26 miles" repeats "26 miles (41.8 km)" and "42 km (26 miles)", but "1 cup"
  doesn't repeat "1 cup (120 g)", nor "10 miles" a wrong "10 miles (20 km)".
- A conversion's wording counts, so "a 1 mile (1.6 kilometer) walk" doesn't repeat "1 mile (1.6
  kilometers)". What's `:unstable` or has no target unit is neither a first mention nor a repeat.
