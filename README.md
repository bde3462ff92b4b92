# remeasure

This Stet package finds the measurements in English prose and rewrites them in another unit system.
It keeps the precision and style that the writer implied, so "about 10 miles" becomes 16 kilometers
and not 16.09344. Use it to show an article, a recipe or a forecast to readers who use other units.
Where it can see that a measurement has two readings, it leaves that one as written and reports it.

| Before | After |
|-|-|
| about 10 miles | about 10 miles (16 kilometers) |
| 10.00 mi | 10.00 mi (16.09 km) |
| 2 to 9 ft | 2 to 9 ft (0.6 to 2.7 m) |
| a 9x13-inch pan | a 9x13-inch (23x33-centimeter) pan |
| a 2,400-square-foot house | a 2,400-square-foot (220-square-meter) house |
| 5 ft 10 in | 5 ft 10 in (1.78 m) |
| It's 68°F, 9°F warmer | It's 68°F (20°C), 9°F (5°C) warmer |
| two and a half miles | two and a half miles (4 kilometers) |
| six inches to a foot | six inches to a foot (15 centimeters to 30 centimeters) |
| 1 in 5 paid 20 pounds | 1 in 5 paid 20 pounds |

## Using it
To try it, run the demo from this folder. It converts the text on its standard input.

    stet build demo/main.stet -o tmp/demo
    echo "It's about 10 miles." | tmp/demo metric
    tmp/demo metric --replace < demo/trail.txt

The second command prints "It's about 10 miles (16 kilometers)."

To use it in a program, run `stet add DIR local/remeasure` in that program's project, where DIR is
this folder. Then put this in src/main.stet, and run `stet run src/main.stet`.

```stet
import local/remeasure

fn main() {
  units = remeasure.standard_table()

  // It's about 10 miles (16 kilometers).
  Console.print(remeasure.convert("It's about 10 miles.", units, :metric))

  // She's 5 ft 10 in tall.
  Console.print(remeasure.convert("She's 1.78 m tall.", units, :customary, :replace))
}
```

| Call | What it does |
|-|-|
| `convert(text, units, system, placement)` | Returns the converted text. The placement is `:parentheses` (the default) or `:replace`. |
| `find(text, units, system)` | Lists each measurement's byte range, with its conversion or the reason that it's left alone. |
| `convert_first_mentions(text, units, system)` | Converts each measurement only at its first mention, in parentheses. |
| `find_first_mentions(text, units, system)` | Lists what `find` does, but each repeat's outcome is `:repeat`. |
| `standard_table()` | Returns metric and US customary lengths, areas, volumes, masses, speeds, pressures and temperatures. |
| `standard_rows()` | Returns that table's rows, for you to change or add to. |
| `Table(rows)` | Checks your own rows, and fails with a `TableError` if one is faulty. |

An outcome of `:unclear` marks a measurement that a person should look at. `Outcome` in finding.stet
describes the others.

## What's proved, and what's only tested
Converting and rounding an amount are proved, and reading English is only tested. Ordinary prose can
fool that reading, so parentheses are the safer placement, since they keep the original.

### Proved
Each rule below is proved for one step of the work, with any table, for calls that return. The
proofs start from a measurement that has been read, and judged to be a temperature or a change. So
none rules out a wrong figure from a misreading, such as a date that's taken for an amount. That a
measurement is converted at all, and that each step's answer reaches the final text, is only tested.
- **Precision.** Each amount is converted exactly, and then rounded to a figure that's within that
  amount's precision. That it has no needless digits, as 16.09344 would, is only tested.
- **The limit on rounding.** It moves a temperature by at most half a degree or 0.5%, whichever is
  more. It moves anything else, including a change of temperature, by at most 5%.
- **Ranges.** Amounts that are read as one measurement all get the same unit. Neighboring amounts
  that differ never meet or cross, unless just one of them is a change or a tolerance. Words such as
  "just over" part a range into two measurements. Putting those together again is only tested.
- **Units.** The unit that's picked measures the same quantity and is in the target system. So are
  both units of a compound result.
- **Printing a number.** Its digits read back as exactly the figure, with or without commas or
  dropped zeros. The two numbers of a compound add up to the figure. A negative figure gets "-" or
  the writer's own negative sign, and no other figure does. The words around the digits, such as
  "million", the unit and "to", are only tested.
- **Refusals.** Nothing is converted that was judged to be prose, to be part of a longer number in
  words, to be the total of a share, to be a list that can't be read whole, to be tied to a date or
  a label, or to have a conversion already. Nor is a small temperature with a hint, unless it's a
  change or its phrase holds one. Recognizing each of these, and which reason `find` gives, is only
  tested.
- **Tolerances.** An amount that was read as one is never taken for a temperature.
- **First mentions.** Asking for first mentions only doesn't change which measurements are found, or
  what each converts to. Which of them are left as repeats is only tested.

### Checked on every call
A second run of the same function, with the same table and system, changes nothing. Each converted
sentence is read again, and it's proved that checking each sentence is enough for a whole text. That
the checks seldom hold back a conversion is only tested.
- If a second run would convert anything more, or move where a sentence starts or ends, the sentence
  is left as it was, and its conversions are reported as `:unstable`. This holds whichever placement
  each run of `convert` uses.
- `convert_first_mentions` also converts a sentence's repeats, if leaving them would give a second
  run something to change.

### Only tested
- **Numbers and units.** The tests check that numbers, their precision and a table's sizes are read
  rightly, and that the standard sizes are right. tests/precision.tests draws amounts, fractions,
  compounds, changes, lists, dimensions and ranges of mixed units. It reads each result back, and
  checks its precision, rounding and order exactly, against a separate list of the standard units.
- **Numbers in words.** An amount in words gets the same figure and unit as its digits, and is read
  whole or not at all. tests/words.tests draws whole numbers below a trillion, and compares their
  results with their digits'. Other tests do that for every fraction, and for words in ranges,
  compounds and the like.
- **The ends of a range.** Both are found, even where one is "a foot". tests/article_ends.tests
  draws ranges in the standard units and compares "a" with "one". tests/parted_ranges.tests compares
  them with and without words such as "just over", and draws changes and the temperatures that they
  led to.
- **Numbers that aren't plain amounts.** Totals, dates, labels, inch marks, lists and separate
  amounts are recognized. In tests/, the files totals, dates, labels, inch_marks, loose_lists and
  false_sums each draw one of those.
- **Repeats.** tests/first_mentions_model.tests compares them with those that a plain model finds.
- **The rest of the text.** It's unchanged with either placement, `find` gives the right byte
  ranges, and no text causes a panic.
- **Every judgment of context.** Lists of words decide whether "in" is a unit, whether a temperature
  is a change or is where one led, whether a period is an abbreviation's, whether the writer has
  already given a conversion, and what becomes of a number that can be read in two ways.

## Your own units
A row gives a unit's exact size and spellings, and may say which units it should become and what
context it needs. `UnitRow` in units/unit_table.stet describes each field.

```stet
import local/remeasure { Name, Table, UnitRow }

fn main() {
  names: List<Name> = [Name { singular: "furlong", plural: "furlongs" }]
  furlong = UnitRow { quantity: :length, system: :customary, size: "201.168", names }
  units = Table(remeasure.standard_rows() + [furlong])

  // 6 furlongs (1.2 kilometers)
  Console.print(remeasure.convert("6 furlongs", units, :metric))
}
```

## First mentions only
An article needs each conversion once. Ask for that with `convert_first_mentions`, which always uses
parentheses, since a replaced text needs every amount replaced.

```stet
import local/remeasure

fn main() {
  units = remeasure.standard_table()
  text = "The race is 26 miles. Few enjoy 26 miles."

  // The race is 26 miles (42 kilometers). Few enjoy 26 miles.
  Console.print(remeasure.convert_first_mentions(text, units, :metric))

  // A repeat at byte 32
  for found in remeasure.find_first_mentions(text, units, :metric) {
    if found.outcome == :repeat { Console.print("A repeat at byte {found.start}") }
  }
}
```

Each finding is a `FirstMentionFinding`, whose outcome has the cases of `Outcome` and `:repeat`.
- A measurement is a repeat if one anywhere before it is written the same and has the same
  conversion. Nothing is remembered from one call to the next.
- Capitals and the kind of space don't matter, and anything else does. So "26 mi" doesn't repeat "26
  miles", nor "40°F warmer" a plain "40°F".
- A range, a list, a dimension or a compound is compared whole.
- What's left alone as prose or as unclear is neither a first mention nor a repeat.
- A measurement that already has its conversion, as in "26 miles (42 km)", is a first mention. So a
  second run leaves the repeats too, while `convert` would convert them.

## Rules and limits
Words can't settle everything, so most rules here have a limit. Past a limit, a text may get a wrong
figure with no report. The known cases are given with each subject, and NOTES.md has the finer
rules.

### Precision
A number is taken to be right to within half of its last digit that counts. Every decimal counts. A
whole number's trailing zeros don't, apart from its first two digits. So 10 means 10 ± 0.5, 3,000
means 3,000 ± 50, and 2.50 means 2.50 ± 0.005. A fraction is as precise as its denominator, and a
compound as its last part. The arithmetic is exact, for numbers of any length.

Separate amounts are rounded apart, so **"98 km/h in a 100 km/h zone" gets 61 mph and 60 mph.**

### Units and prose
- **Inch marks.** With the standard table, `''`, `’’` and `′′` are read wherever `"` is, with the
  same need for context, and never as feet. So `24''W` isn't converted. Two marks that differ or
  stand apart, as in `measures 24'’`, are still taken for feet.
- **Rates.** The unit after "per" is left alone, so "30 miles per gallon" becomes "48 kilometers per
  gallon".

Wrong figures:
- Most units need no context, so "won 3 cups", "a 5g phone", "a 50-pound bonus" and "Runway 27L" are
  converted, and "10L x 5W x 3H cm" starts with a volume.
- A nearby word can mislead. "5 million pounds of taxpayers' money" and "the weigh-in is June 21st"
  are taken for weights, and the cups in "preheat oven and add 2 C cheese" for degrees.
- An ounce is always a weight, even of beer.
- "1600 cm⁻¹" is taken for a length.

### Lines and markup
Markup is read as prose, and a single line break is a wrapped line. So a heading needs a blank line
after it.

Wrong figures:
- Right under the heading "Climate change", 20°C is taken for a change.
- A line that ends with "Serves 4" or "1 lb" is added to one that starts with "1/2 cup" or "8 oz".
- `5 km<sup>2</sup>` is taken for a length.

### Numbers in words
These are read in any capitals, with any table. The result is in digits, and is what the same amount
in digits would give. So "two thousand" is 2,000, "three million" is 3 million, and "two and a half"
is 2 1/2. Every other rule here holds for words too, and words and digits may mix in a range.
- **Whole numbers** are zero to ninety-nine, with hundred, thousand, million and billion, joined by
  spaces or hyphens: "two hundred and fifty", "fifteen hundred", "a thousand". "A" alone is no
  number except at an end of a range (see below), so "a cup of tea" stays.
- **Fractions** are halves, thirds, quarters, fourths, eighths, tenths and sixteenths. They may have
  a top ("two-thirds cup") or "of a" ("a third of a mile", "3/4 of an inch"), or follow a whole
  number ("two and a half miles"). Only half and quarter may go without, so "a third cup" stays.
- **"And a half" after a unit** belongs to it, unless a hyphen or another unit follows. So **"3
  miles and a half hour" is taken for 3½ miles.**
- **A closing "hundred" or "thousand" is shared** as "million" is, so "two or three hundred yards"
  starts at 200. That goes for a falling range too, so **"five to two hundred miles" starts at
  500.** But "five to a hundred", "one to one thousand", "twenty to three hundred" and "minus five
  to two hundred" share nothing.
- **The "a"** of "a hundred miles" or "a half mile" is replaced with it, unless a hyphen joins the
  number to its unit. So "a half mile walk" becomes "800 meters walk", and "walk a half-mile"
  becomes "walk an 800-meter".
- **Prose.** After words, a symbol that ever needs context, such as "in", "m" or "F", is never a
  unit. So "five ft ten in" leaves its "in" behind. "One foot" or "two feet", by itself and with no
  hyphen, may be prose, unless the next word is one such as "deep" or "of". So "two feet from the
  wall" is left alone, while "one foot across the line" and "the whole nine yards" are converted.
- **Part of a longer or vaguer number** is `:unclear`: "two point five miles", "two fifty miles",
  "half a million gallons", "two and a half million acres", "three trillion miles", "several hundred
  miles". This refuses "at one point five miles remained" too. With no number that's read before
  the unit, as in "two dozen miles" and "a fifth of a mile", there's no finding.
- **A count** before a hyphenated amount stays, as in "two fifteen-ounce cans". If it could be part
  of the amount, as in "twenty five-gallon drums" and "a two hundred-mile race", that's `:unclear`.

A number word joins a measurement wherever its digits would, even if it's prose. So **"For one, 5 or
10 miles is a lot" is taken for a list, "rose a quarter to 8 tons" for a range, and "2 cups one
tablespoon at a time" for a compound.**

### Fractions and compounds
- **A fraction right after a whole number** needn't be reduced, if it's below one and its bottom is
  16 or less, 32 or 64, as in "152 4/8 inches". That doesn't go for temperatures. So "2 10/12 lb
  bags" is taken for one weight, while "2 50/60 lb bags" and a lone "5/6 mile" are `:unclear`.
- **Two lengths side by side** are `:unclear`, and aren't added, if the second is a lone fraction
  below one, as in "a 50-foot 5/8-inch hose", or if it's feet right after miles. This refuses a true
  "20 ft 5/8 in" too, and "a 50-foot 2-inch hose" is still taken for one length.
- **A bare number after feet and a space** isn't inches if a hyphen joins it to a word, as in "a 6
  foot 3-prong cord", or if a unit of time from seconds to years follows, as in "rose 1 foot 3 days
  ago". It stays, and the feet are converted. So "a 6 foot 2 second baseman" is only half converted,
  and "a 6 foot 3 prong cord" is still taken for a height.
- **A range from a compound to its smaller unit** is `:unclear` if that end is more than the
  compound's last part, and less than one of its larger unit, as in "5 ft 10 in to 11 in". This
  refuses "shrank from 1 ft 2 in to 8 in" too, and "5 ft 10 in to 8 in" always ends at 8 inches.

Wrong figures:
- The mixed numbers in "1 & 1/2 cups" and "2–1/2 cups", with an en dash, are taken for two amounts.
- The count in "use 4 1/4-inch bolts" is taken for the whole part of a mixed number.
- "5 ft 10 in or 11 in tall" is two measurements, so the second becomes 28 cm.

### Lists
A list is three or more numbers of which only the last has a unit. Commas part them, but "and" or
"or" may come before the last. A date or a label such as "day 3" is no part of it. It's converted if
it has that "and" or "or", and the numbers before that rise or share a "million". Any other is
`:unclear`, as in "75, 68 and 72°F" and "5, 10, 15, 20 miles".

This refuses "of the 30, 5 or 10 miles" too, while **"of the 3, 5 or 10 miles" is converted whole.**
Two numbers make no list, so **"5, 10 miles" is only half converted. So is a list of ranges, such as
"10-15, 20-25 miles".**

### "A foot" in a range
For lengths, areas, volumes and masses, "a" or "an", a space and a unit's singular name give what
"one" would, if all of these are true. Parentheses keep the "a", and replacing removes it.
- They're joined to a measurement of the same quantity, before or after them, by "to" or by "between
  … and". Words such as "over", "nearly" or "just over" may come before the second end.
- The two amounts differ. Those in "12 inches to a foot" don't, and nor do those in "30 centimeters
  to a foot", which is the same thing rounded.
- Neither is more than twenty times the other, so "two tablespoons to a gallon of water" keeps its
  gallon.

So **a wider range, such as "2 inches to a mile", is still half converted, and "300 yards to a mile
marker" is taken for a range.** "An inch to a foot" has no measurement to join, and stays.

### Words before a range's second end
Where each end has a unit, words such as "just over", "at least", "as large as", "a maximum of" or
"an estimated" don't change the unit or the figures, however far apart the ends are. Each end gets
its own parentheses, as in "0.5 miles (0.8 kilometers) to just over 1 mile (1.6 kilometers)". If one
end is left alone, so is the other. A change and the temperature that it led to, as in "rose 9°F to
just over 68°F", are converted apart, and so are "2 cups to a 3-quart pot".

The words come from lists, so **the ends of "98 km to a record 100 km" are still converted apart,
and cross.** Where the first end has no unit, **"from 300 to an estimated 500 acres", "300 to a
record 500 acres" and "5 to barely 10 miles" are half converted.**

### Dates, labels and counts
- **Dates.** A day or a year stays as written if it's a bare number right after a month. That's its
  full name, or else its first three letters or "Sept", with a capital and perhaps a period. A day
  is whole, from 1 to 31, with no sign, and a year is 1000 to 2200 with no comma. Any other number
  is an amount, as in "July 70 to 85°F". So is one past a colon, a bracket or a dash, as in
  "January: 5 to 10 inches", unless it's a year after a full name. A year also stays after a month
  and day ("Aug. 5th, 2020"), or right after "in", "since", "during", "until", "by", "early", "mid",
  "late", "fiscal", "start of", "beginning of" or "end of". So **a true range such as "January 5 to
  10 inches" is only half converted,** as are those in "gave Jan 5 to 10 lb", "in May. 5 to 10
  miles", "January: 2000 to 3000 feet" and "the end of 2000 to 3000 feet". "The summer of 2019 to
  500 acres" is still taken for a range, and "On Aug. 5, 1500 acres burned" is `:unclear`.
- **Labels.** A bare whole number stays as written if it comes right after "room", "bedroom",
  "unit", "suite", "apartment", "lot", "option" or "version", in any capitals, and before a dash
  with a space on each side: "Room 101 - 500 sq ft (46 m²)". So the true range in "each room 100 -
  500 sq ft" is only half converted, and "Cabin 3 - 500 sq ft" is still taken for a range.
- **An amount that a dash ties to a date or a label** is `:unclear`, as in "Jan 3-4 inches" and "day
  5-10 miles", or `:may_be_prose`, as in "on Jan 3-4 in Boston". After a space, an em dash or "--"
  it's converted by itself, so the true range in "Jan 3 - 4 inches" is only half converted.
- **Counts.** A bare whole number stays if it's multiplied by one length, and the next word is
  "sprints", "repeats", "reps", "intervals" or "laps": "10 x 100 m (330 ft) sprints". So the grid in
  "planted at 2 x 3 m intervals" is only half converted, and "10 x 100 m strides" and "10 x 100-200
  m sprints" are still taken for dimensions.

Wrong figures:
- A number that counts something else is converted if "and" follows it, as in "6-2 and 210 lbs", "a
  population of 5,000 and 12 miles of coastline", "we left at 6 and 20 miles later" and "Boeing 747
  and 200 tons".
- So is one in a product's size, as in "a 1/4-20 x 1 inch bolt", "a 2x4x8 ft stud" and "1-15 oz
  can".

### A share of a total
Converting the total in "300 out of 500 acres" would make its share false. So a length, an area, a
volume or a mass is `:unclear` if all of these are true:
- It comes right after a number with no unit of its own, and then "in", "of" or "out of". One of
  "the", "every", "its", "their", "these" or "those" may come next.
- That number, in digits or words, is no greater than the amount's own number, or its first if it's
  a range. It isn't a fraction below one, or a year before "in".
- The amount isn't hyphenated to its unit, as it is in "one of the 10-mile races".

This refuses "two of the 5 lb bags" too, and **"six of the top 10 miles" is still converted.**

### Temperatures and changes
Nearby words tell a temperature from a change, as in "9°F warmer". They can't always, so what would
be converted as a temperature is left alone, and `find` reports it as `:unclear`, if it's small and
its sentence hints at a change.
- Small is above 0 and below 18 in Fahrenheit, which is any unit with the symbol °F or "Fahrenheit"
  in a name. In Celsius, or on a scale of your own, it's above 0 and below 10. In a range or a list,
  every amount must be small.
- One hint is "above" or "below" as the next word.
- The others may come anywhere earlier in the sentence, in any capitals: "warming"; "rise" or
  "increase" right after "a", "an", "the" or "temperature"; or another change of temperature. A
  phrase that's partly a change counts as one, even if it's refused.

So "limit global warming to 1.5°C" is left alone. A phrase that holds both, such as "fell 9°F to
5°F" or "5 ± 2°C", isn't affected by the hints. **With no hint, as in "the 1.5°C target", a change
is still taken for a temperature.**

A temperature of any size is `:unclear` if its words point both ways, as in "add 110°F water".

Wrong figures:
- A temperature is the default, so the change is taken for one in "a spread of 20°F", "tumbled 40°F
  in an hour", "15°C every minute" and "20°C, give or take 2°C". So is that in "20°F above the
  city's average", "the U.S. average" or "Chicago's normal high".
- A temperature is taken for a change in "killed by 165°F", "warm 110°F tap water", "hit 100°F less
  than an hour later", "hit 100°F more than ten times", "another 100°F afternoon", "up around 90°F"
  and "a cold tolerance of 20°F".

### A change and the temperature that it led to
A phrase that would be a change and the temperature that it led to is `:unclear` if its second
amount is small and greater than its first, since "will rise by 1.1°C to 6.4°C" may be a range of
changes. So is one whose second amount is greater but less than five times the first. This refuses a
true "rose 1°C to 8°C", and **a wider range, such as "will rise by 1°C to 12°C", still ends as a
temperature.**

The rule differs where words such as "just over" come before the second amount:
- After a verb, that amount is taken for a temperature whatever the first one's size, as in "fell
  10°F to just over 30°F". The change is a hint, so a small one is `:unclear`.
- After "a rise of", "a drop of" or the like, it may end a range of changes, or be the temperature
  that the change led to. If it's greater than the first, and is small or less than twice the first,
  both are `:unclear`, as in "a rise of 12°C to just over 20°C". Otherwise it's taken for a
  temperature. Other words may settle that it's a range, as "between", "a swing of" and a closing
  "above normal" do. This refuses a true range of changes too, and **a wider one, such as "a rise of
  20°F to just over 40°F", still ends as a temperature.**

**"Rises of 12°C to just over 20°C" and "rose 5 to 70°F" are always taken for ranges of changes. So
is a pair after "a rise of" that's one finding, such as "a rise of 9°F to 68°F" or "a rise of 12°C
to about 20°C".**

### Signs and degrees
A range of temperatures is `:unclear` if it starts with the word "minus" or "negative", a dash joins
its ends, and the second has no sign, as in "minus 10-15°C". "-10-15°C" and "minus 10 to 15°C"
always end above zero.

Wrong figures:
- A hyphen that stands apart isn't a minus, so "was - 5°C" gives 41°F.
- "50º to 68ºF", with º for °, is half converted.

### Conversions that are already there
- An amount after just a space isn't a conversion, so "8 oz 225 g" gets another.
- "A foot (30 centimeters)" by itself has no number before its bracket, so converting it back gives
  the centimeters a conversion of their own.
- **A writer's conversion is missed in "62 miles an hour (100 km/h)" and "5 lb (2.3 Kg)".**

### Limits of first mentions
These can leave a measurement with no right conversion that the reader sees:
- A wrong conversion, such as "104°F (37°C)" or "100 miles (180 km)", may count as the first. So may
  a near amount that's no conversion, as in "he ran 10 miles, 15 km, and 5 km".
- The amounts of "5 miles, 10 miles or 15 miles" are compared apart, so only some may be converted.
- An amount inside markup, as in `<img alt="26 miles">`, may be the first mention.
