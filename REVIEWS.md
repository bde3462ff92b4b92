# Reviews

## 2027-01-08, at 8deca1d
I tried about 300 texts through a separate caller: news, recipes, logs, weather, markup, a writer's
own conversions, a caller's table, and the limits that README.md names.

In 80,000 jumbles that repeat themselves, nothing panicked, a second run changed nothing, and every
repeat had an earlier mention. Time grew in step with the input for 24 shapes of long text, such as
tables and lists with no full stop. The slowest took 1.4 s for 0.5 MB.

### Bugs, worst first
These use the standard table and go to metric, unless they say otherwise. None is reported as
`:unclear`.

1. **A date is converted as an amount, and replacing destroys it.** The date should stay, by rule 6
   in NOTES.md, as it does in "in 2019 to 500 acres" and "on August 5 to 500 acres".

   | Input | With `:replace` |
   |-|-|
   | The fire grew from 300 acres on August 5, 2020 to 5,000 acres. | … on August 5, 817 to 2,020 hectares. |
   | The fire grew from 300 acres on Aug. 5 to 500 acres. | … on Aug. 2 to 202 hectares. |
   | Output rose from 300 tons at the end of 2019 to 500 tons. | … at the end of 1832 to 450 tonnes. |
   | On Jan. 5, 10 or 12 inches of snow fell. | On Jan. 13, 25 or 30 centimeters of snow fell. |

   It also happens to a year after "in early" or "in fiscal".
2. **A range's ends get different units, or cross.** SPEC.md and rule 3 rule out both.
   - "It is from 0.5 miles to just over 1 mile." gives "800 meters to just over 1.6 kilometers". It
     should start at 0.8 kilometers. "6 inches to at least 4 feet" gets centimeters and meters.
   - To customary, "Stages run from 98 km to just over 100 km." gives "from 61 mi to just over 60
     mi". It should end at 62 mi, as it does without "just over".
3. **A temperature is converted as a change, and a rate as a temperature.** Rule 5 rules out both,
   and neither form is among the limits that README.md names.
   - "Most bacteria are killed by 165°F." gets 91.7°C, and should get 73.9°C.
   - "Add 2 cups warm 110°F tap water." gets 60°C. It should get 43°C, or be `:unclear` as "add
     110°F water" is.
   - To customary, "The water heats at 15°C every minute." gets 59°F. NOTES.md says that a rate is a
     change, so it should get 27°F, as it does with "per minute".
4. **A height is converted as a weight, and a thread count as a length.**
   - "He is 6-2 and 210 lbs." gives "He is 2.7-0.9 and 95 kg." The "6-2" should stay.
   - "A 1/4-20 x 1 inch bolt." gives "A 0.64-51 x 2.5 centimeter bolt." The 20 isn't in inches.
5. **With first mentions only, a measurement can end up with no right conversion anywhere.** NOTES.md
   says that a writer's wrong conversion isn't a first mention. But each of these texts comes back
   unchanged, with its last amount as a `:repeat`.
   - "The fever was 104°F (37°C). It stayed at 104°F." The second should get 40°C.
   - "It is 100 miles (180 km). Then 100 miles." The second should get 160 kilometers.
   - "He ran 10 miles, 15 km, and 5 km. Then he ran 10 miles." The 15 km is another run, so one "10
     miles" should get 16 kilometers.
6. **With first mentions only, a range or a list is half converted.** README.md says that each is
   compared whole. After "Walk 10 miles.", both of these should get 16 kilometers too:
   - "Walk from 5 miles (8 kilometers) to a maximum of 10 miles."
   - "Then 5 miles (8 kilometers), 10 miles or 15 miles (24 kilometers)."
7. **An inverse unit is converted as a length.** To customary, "A peak at 1600 cm⁻¹." gives "630
   in⁻¹", though it's about 4,060 per inch. It should stay, since NOTES.md says that a unit which
   the table lacks isn't read.

### For the owner to decide
README.md names these limits, and they behave as it says. Each gives a false figure with no report,
and replacing loses the original. Should any be refused instead?

| Limit | Input | With `:replace` |
|-|-|-|
| A line break (⏎) is a wrapped line | Serves 4⏎1/2 cup sugar | Serves 1.1 liter sugar |
| | Ground beef, 1 lb⏎8 oz spaghetti | Ground beef, 680 g spaghetti |
| | Climate change⏎20°C is usual. | Climate change⏎36°F is usual. |
| Labels | Cabin 3 - 500 sq ft | Cabin 0.28 - 46 m² |
| | Jan 5 - 10 miles | Jan 8 - 16 kilometers |
| | each room 100 - 500 sq ft | each room 100 - 46 m² |
| Counts | 10 x 100 m strides | 33 x 330 ft strides |
| | planted at 2 x 3 m intervals | planted at 2 x 10 ft intervals |
| | Use 4 1/4-inch bolts. | Use 11-centimeter bolts. |
| Changes | the 1.5°C target | the 34.7°F target |
| | a spread of 20°F | a spread of -6.7°C |
| | It will rise by 1°C to 12°C. | It will rise by 1.8°F to 54°F. |
| | A rise of 9°F to 68°F | A rise of 5°C to 38°C |
| Signs | It was - 5°C. | It was - 41°F. |
| Words | Add 2 cups one tablespoon at a time. | Add 490 milliliters at a time. |
| | Output rose a quarter to 8 tons. | Output rose 0.23 to 7 tonnes. |
| | Walk 3 miles and a half hour more. | Walk 5.6 kilometers hour more. |
| | It is five to two hundred miles. | It is 800 to 320 kilometers. |
| "A foot" | It is 300 yards to a mile marker. | It is 0.27 kilometers to 1.6 kilometers marker. |
| Shares | It is six of the top 10 miles. | It is six of the top 16 kilometers. |
| Compounds | 5 ft 10 in or 11 in tall | 1.78 m or 28 cm tall |
| Prose | They won 3 cups and a 50-pound bonus. | They won 700 milliliters and a 22.7-kilogram bonus. |

README.md doesn't name these, but an owner could fairly accept them:
- Markup is read as prose. So `5 km<sup>2</sup>` becomes `3 mi<sup>2</sup>`, though it's 1.9 square
  miles. An amount in `<img alt="26 miles">` is the first mention, so the one that's seen gets no
  conversion.
- An ounce is always a weight, so "a 12-ounce beer" becomes "a 340-gram beer".

## 2027-01-08, at 69d9e36
The code is the same as above, so I looked where that review didn't. I tried about 950 texts: lists,
hardware and product sizes, possessives, tolerances in words, look-alike characters, and a table
with 18 more rows in four systems. That table's results were right.

In 150,000 spliced texts with odd Unicode, nothing panicked, and parentheses lost no text. Time grew
in step with the input for 30 shapes, such as a number of 400,000 digits, CSV and SVG. The slowest
took 2.6 s for 0.4 MB.

### Bugs, worst first
These use the standard table and `:replace`, and go to metric unless they say otherwise. None is
reported as `:unclear`, and README.md's limits don't name them.

1. **A list is half converted unless it rises and has an "and" or "or".** NOTES.md says that lists
   share one unit, as "25, 50 or 100 miles" does.

   | Input | Result | Should start at |
   |-|-|-|
   | The highs were 75, 68 and 72°F. | … 75, 20 and 22°C. | 24 |
   | Choose 100, 50 or 25 miles. | … 100, 80 or 40 kilometers. | 160 |
   | Choose 5, 10, 15, 20 miles. | … 5, 10, 15, 32 kilometers. | 8, 16, 24 |
2. **A change is converted as a temperature, in forms that NOTES.md covers.** Rule 5 rules it out.
   - "It was 20°F above the city's average." gives -6.7°C. It should give 11°C, as "the city average"
     does. The same goes for "the U.S. average" and "Chicago's normal high".
   - To customary, "Keep it at 20°C, give or take 2°C." gives "68°F, give or take 36°F". It should
     give 3.6°F, as it does without the comma.
3. **Two separate amounts are added into one.** Each should keep its own figure, by rules 2 and 6.
   Parentheses give the same false sum.

   | Input | Result |
   |-|-|
   | Buy a 50-foot 5/8-inch hose. | Buy a 15.256-meter hose. |
   | The plane flew 300 miles 3,000 feet above the sea. | … flew 483.72 kilometers above the sea. |
   | The water rose 1 foot 3 days ago. | The water rose 38 centimeters days ago. |
   | Buy a 6 foot 3-prong cord. | Buy a 1.91 meter-prong cord. |
4. **A number that counts something else is converted if "and" follows it.** It should stay, by
   rule 6. So the "6-2 and 210 lbs" of the review above isn't only about heights.
   - "It has a population of 5,000 and 12 miles of coastline." gives "a population of 8,000 and 19
     kilometers".
   - "We left at 6 and 20 miles later we stopped." gives "at 10 and 32 kilometers later".
   - "Boeing 747 and 200 tons of cargo." gives "Boeing 678".
5. **A plain temperature is converted as a change.** Rule 5 rules it out.

   | Input | Result | Should be |
   |-|-|-|
   | It hit 100°F less than an hour later. | 56°C | 38°C |
   | It hit 100°F more than ten times. | 56°C | 38°C, as with "10 times" |
   | Expect another 100°F afternoon. | 56°C | 38°C, or `:unclear` as with "day" |
   | Highs will be up around 90°F. | 50°C | 32°C |
   | It has a cold tolerance of 20°F. | 11°C | -6.7°C |
6. **Inches typed as two apostrophes are converted as feet.** `The shelf measures 24'' wide.` gives
   `7.3 m' wide`, which is twelve times too much. It should give 61 cm, or stay. So should `Width:
   24''`, and the same with ’’ or ′′.
7. **A recipe's count or mixed number is taken for two amounts.**
   - "Use 1-15 oz can of beans." gives "28-430 g can". The 1 should stay, or it should be `:unclear`
     as "2 - 8 oz cans" is in NOTES.md.
   - "Use 1 & 1/2 cups flour." gives "240 & 120 milliliters". It should give 350, as "and" does.
   - "Use 2–1/2 cups flour.", with an en dash, gives "470–120 milliliters". It's about 590.
8. **A range is half converted.** Rule 3 rules it out, and NOTES.md says that an amount which a bare
   number may belong to is `:unclear`.
   - "It grew from 300 to an estimated 500 acres." gives "from 300 to an estimated 202 hectares", so
     it seems to shrink. It should start at 120. "To a record" does the same.
   - "It went from 50º to 68ºF." gives "from 50º to 20°C". The table accepts this º (U+00BA) in "ºF",
     so it should start at 10, as it does with °.
9. **Money, a date or a label is converted as a weight or a volume.** Each should stay, by rule 4
   or 6.
   - "They wasted 5 million pounds of taxpayers' money." gives "2.3 million kilograms". `Ambiguity`
     says that "money" within four words makes it prose, as it does in "taxpayer money".
   - "The weigh-in is June 21st." gives "June 133kg".
   - To customary, "It is 10L x 5W x 3H cm." gives "2.6gal x 5W x 3H cm".

### For the owner to decide
README.md names these limits too, and the table above leaves them out. Each gives a false figure
with no report.

| Limit | Input | With `:replace` |
|-|-|-|
| Changes | It rose 5 to 70°F. | It rose 2.8 to 39°C. |
| | The temperature tumbled 40°F in an hour. | The temperature tumbled 4.4°C in an hour. |
| Counts | Buy 2 10/12 lb bags. | Buy 1.3 kg bags. |
| | Do 10 x 100-200 m sprints. | Do 33 x 330-660 ft sprints. |
| Words | For one, 5 or 10 miles is a lot. | For 1.6, 8 or 16 kilometers is a lot. |
| Prose | He put one foot across the line. | He put 30 centimeters across the line. |
| | Runway 27L is closed. | Runway 7.1gal is closed. |
| | Preheat oven and add 2 C cheese. | Preheat oven and add 3.6 °F cheese. |

README.md doesn't name these, but an owner could fairly accept them:
- Separate amounts are rounded apart, so they can cross. "He drove 98 km/h in a 100 km/h zone."
  becomes "He drove 61 mph in a 60 mph zone." Each is within its precision, but now he's speeding.
- Lumber's "a 2x4x8 ft stud" is all taken for feet, and becomes "a 0.6x1.2x2.4 m stud".
- A writer's conversion can be missed, so "62 miles an hour (100 km/h)" becomes "62 miles (100
  kilometers) an hour (100 km/h)". "5 lb (2.3 Kg)" gets a second one too.
