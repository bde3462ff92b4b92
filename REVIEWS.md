# Reviews

## 2027-01-08, at 8deca1d
I tried about 300 texts through a separate caller: news, recipes, logs, weather, markup, a writer's
own conversions, a caller's table, and the limits that README.md names.

In 80,000 jumbles that repeat themselves, nothing panicked, a second run changed nothing, and every
repeat had an earlier mention. Time grew in step with the input for 24 shapes of long text, such as
tables and lists with no full stop. The slowest took 1.4 s for 0.5 MB.

### Bugs, worst first
These use the standard table and go to metric, unless they say otherwise. None is reported as
`:unclear`.

1. **A date is converted as an amount, and replacing destroys it.** The date should stay, by rule 6
   in NOTES.md, as it does in "in 2019 to 500 acres" and "on August 5 to 500 acres".

   | Input | With `:replace` |
   |-|-|
   | The fire grew from 300 acres on August 5, 2020 to 5,000 acres. | … on August 5, 817 to 2,020 hectares. |
   | The fire grew from 300 acres on Aug. 5 to 500 acres. | … on Aug. 2 to 202 hectares. |
   | Output rose from 300 tons at the end of 2019 to 500 tons. | … at the end of 1832 to 450 tonnes. |
   | On Jan. 5, 10 or 12 inches of snow fell. | On Jan. 13, 25 or 30 centimeters of snow fell. |

   It also happens to a year after "in early" or "in fiscal".
2. **A range's ends get different units, or cross.** SPEC.md and rule 3 rule out both.
   - "It is from 0.5 miles to just over 1 mile." gives "800 meters to just over 1.6 kilometers". It
     should start at 0.8 kilometers. "6 inches to at least 4 feet" gets centimeters and meters.
   - To customary, "Stages run from 98 km to just over 100 km." gives "from 61 mi to just over 60
     mi". It should end at 62 mi, as it does without "just over".
3. **A temperature is converted as a change, and a rate as a temperature.** Rule 5 rules out both,
   and neither form is among the limits that README.md names.
   - "Most bacteria are killed by 165°F." gets 91.7°C, and should get 73.9°C.
   - "Add 2 cups warm 110°F tap water." gets 60°C. It should get 43°C, or be `:unclear` as "add
     110°F water" is.
   - To customary, "The water heats at 15°C every minute." gets 59°F. NOTES.md says that a rate is a
     change, so it should get 27°F, as it does with "per minute".
4. **A height is converted as a weight, and a thread count as a length.**
   - "He is 6-2 and 210 lbs." gives "He is 2.7-0.9 and 95 kg." The "6-2" should stay.
   - "A 1/4-20 x 1 inch bolt." gives "A 0.64-51 x 2.5 centimeter bolt." The 20 isn't in inches.
5. **With first mentions only, a measurement can end up with no right conversion anywhere.** NOTES.md
   says that a writer's wrong conversion isn't a first mention. But each of these texts comes back
   unchanged, with its last amount as a `:repeat`.
   - "The fever was 104°F (37°C). It stayed at 104°F." The second should get 40°C.
   - "It is 100 miles (180 km). Then 100 miles." The second should get 160 kilometers.
   - "He ran 10 miles, 15 km, and 5 km. Then he ran 10 miles." The 15 km is another run, so one "10
     miles" should get 16 kilometers.
6. **With first mentions only, a range or a list is half converted.** README.md says that each is
   compared whole. After "Walk 10 miles.", both of these should get 16 kilometers too:
   - "Walk from 5 miles (8 kilometers) to a maximum of 10 miles."
   - "Then 5 miles (8 kilometers), 10 miles or 15 miles (24 kilometers)."
7. **An inverse unit is converted as a length.** To customary, "A peak at 1600 cm⁻¹." gives "630
   in⁻¹", though it's about 4,060 per inch. It should stay, since NOTES.md says that a unit which
   the table lacks isn't read.

### For the owner to decide
README.md names these limits, and they behave as it says. Each gives a false figure with no report,
and replacing loses the original. Should any be refused instead?

| Limit | Input | With `:replace` |
|-|-|-|
| A line break (⏎) is a wrapped line | Serves 4⏎1/2 cup sugar | Serves 1.1 liter sugar |
| | Ground beef, 1 lb⏎8 oz spaghetti | Ground beef, 680 g spaghetti |
| | Climate change⏎20°C is usual. | Climate change⏎36°F is usual. |
| Labels | Cabin 3 - 500 sq ft | Cabin 0.28 - 46 m² |
| | Jan 5 - 10 miles | Jan 8 - 16 kilometers |
| | each room 100 - 500 sq ft | each room 100 - 46 m² |
| Counts | 10 x 100 m strides | 33 x 330 ft strides |
| | planted at 2 x 3 m intervals | planted at 2 x 10 ft intervals |
| | Use 4 1/4-inch bolts. | Use 11-centimeter bolts. |
| Changes | the 1.5°C target | the 34.7°F target |
| | a spread of 20°F | a spread of -6.7°C |
| | It will rise by 1°C to 12°C. | It will rise by 1.8°F to 54°F. |
| | A rise of 9°F to 68°F | A rise of 5°C to 38°C |
| Signs | It was - 5°C. | It was - 41°F. |
| Words | Add 2 cups one tablespoon at a time. | Add 490 milliliters at a time. |
| | Output rose a quarter to 8 tons. | Output rose 0.23 to 7 tonnes. |
| | Walk 3 miles and a half hour more. | Walk 5.6 kilometers hour more. |
| | It is five to two hundred miles. | It is 800 to 320 kilometers. |
| "A foot" | It is 300 yards to a mile marker. | It is 0.27 kilometers to 1.6 kilometers marker. |
| Shares | It is six of the top 10 miles. | It is six of the top 16 kilometers. |
| Compounds | 5 ft 10 in or 11 in tall | 1.78 m or 28 cm tall |
| Prose | They won 3 cups and a 50-pound bonus. | They won 700 milliliters and a 22.7-kilogram bonus. |

README.md doesn't name these, but an owner could fairly accept them:
- Markup is read as prose. So `5 km<sup>2</sup>` becomes `3 mi<sup>2</sup>`, though it's 1.9 square
  miles. An amount in `<img alt="26 miles">` is the first mention, so the one that's seen gets no
  conversion.
- An ounce is always a weight, so "a 12-ounce beer" becomes "a 340-gram beer".
