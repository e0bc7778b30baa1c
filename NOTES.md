# Notes

## Rules that must always hold
1. A bulb flowers only if it was large enough and got the cold that its variety needs.
2. A bulb's cold is just the days on its label, if it was cooled, and those that it has had with me
   since it woke. None of it is passed on to a daughter.
3. From 1 June to 31 August, no bulb is waiting to sprout.
4. A bloom date is the day that the flower opened, and a year's list has each of its flowers once.
5. Every daughter has exactly one mother, and is of her variety. A family tree has its root and each
   descendant once, and no other bulb.
6. A plant earns just what its leaves produce, and never loses it. Her daughters get that and what she
   had left, and never more. They get all of it, unless it's under 300 mg, which makes no daughter.
   None is under 300 mg or heavier than the replacement.
7. For the same variety and depth, more food never gives a mother fewer daughters that are large
   enough to flower.
8. Lifting loses no bulb: each one that's dug up is in exactly one pile, and the display pile has
   just those that are large enough to flower.
9. My records are never rewritten: a bulb keeps its number, variety, weight, mother and bloom date.
   One that's spent or dead never changes again. Buying, planting or cutting one bulb changes no other.
10. An action that's refused changes nothing, and a valid one is never refused.
11. Every garden can be saved and loaded again, and saves of version 1 load in every later release.
    Loaded or copied, a garden answers every later call just as the original would, and nothing that I
    do to one affects the other.
12. Whatever bytes it came from, a garden that loads keeps all of these rules, then and afterward. No
    bytes abort the load, or any later call.
13. A save is refused if it's cut short, has bytes added at its end, or has any one byte changed.
14. With README's saving program, my file is always a whole save, and each run that exits with 0 has
    moved it on by exactly one day.

## Other rules
- The seasons follow the northern calendar. A southern garden has to shift its dates by six months.
- A bulb is large enough to flower by its weight when it was formed or bought, since a tulip makes its
  flower in summer. What it burns in storage doesn't change that.
- A cold day is one at 9 °C or below, up to the day that the shoot comes up. They needn't be in a row,
  and days in a cold shed count.
- A bulb rests from when it's formed until 1 September, and counts no cold or warmth before then. So
  does an uncooled one that's bought from 1 May to 31 August, planted or not. One that's bought from
  1 September to 30 April is awake already. All of these start with no cold.
- A cooled bulb that's bought from 1 September to 31 May is awake, so one that's bought in May has only
  the rest of that month to sprout. One that's bought from 1 June to 31 August rests until 1 September
  with its label's days, so summer days in a cold shed add nothing.
- A dormant bulb burns a thousandth of its reserves each day, in the ground or in the shed.
- A planted bulb sprouts after 100 degree-days above 0 °C, and 5 more for each cm of depth, counted
  from 1 February. It needs twice that while it's short of cold.
- A bulb that's still waiting once the weather of 31 May has been passed dies, even in the shed. It
  still gets that day's cold and warmth, and may sprout on it.
- The soil is taken to be as warm as the air. Frost, rain and disease harm nothing.
- The shoot costs 40 mg for each cm of depth, and a bulb that can't pay dies. Half of the rest goes
  to leaves, and half of what remains to any flower. Amounts are rounded down.
- A flower opens after its variety's warmth, and drops its petals 150 degree-days later. Leaves die
  down 750 degree-days after the opening was due, or on 1 August at the latest.
- Each mg that's spent on leaves makes 2 mm². In full light, 10,000 mm² earn 1 mg for each minute of
  sunshine, and 120 mg more each day. They earn nothing at 0 °C or below.
- Leaves shade the ground less than 12 cm away, by their area times 1 - (distance / 12 cm)², and shade
  themselves too. Under a shade of s mm², a plant gets 25,000 / (25,000 + s) of the light.
- Daughters stay at their mother's spot until they're lifted, so a clump crowds itself.
- A seed pod takes a third of each day's earnings until it's cut.
- A flowering plant has four equal leaves, and any other has one. Cut leaves don't grow back, and
  don't stop that spring's flower.
- A mother makes one offset for each 6 g + 0.4 g per cm of depth of her food, up to her variety's
  limit. Each in turn takes a fifth of what's left, rounded down, and the replacement gets the rest.
  If her food is at least her variety's flowering weight, she stops before the first offset that would
  take her replacement below that weight. Leaving exactly that weight is allowed.
- A neglected clump may stop flowering, flower again decades later, or go on. Each row below is one
  35 g bulb that's bought and planted on 15 October 2027, and then left alone in the demo's weather
  (`weather_on` in hosts/c/demo.c). Its variety flowers at 15 g, needs 98 cold days, and makes at most
  two offsets. The rows promise nothing of any other variety, weather, depth or year.

  | Depth | Degree-days to bloom | Years | Flowers |
  |-|-|-|-|
  | 15 cm | 300 | 2028 to 2033 | 1, 1, 2, 3, 3, 1 |
  | 15 cm | 300 | 2034 to 2087 | 0 each year |
  | 17 cm | 200 | 2037 to 2075 | 0 each year |
  | 17 cm | 200 | 2076 | 2 |
  | 21 cm | 300 | 2034 to 2044 | 0, 4, 0, 5, 1, 5, 1, 6, 0, 7, 0 |
  | 80 cm | 300 | 2028 to 2087 | 1 each year |

- Inputs are refused outside these ranges, to catch wrong units: a bought or flowering weight of 1 mg
  to 1 kg, a depth of 1 to 100 cm, a position within 100 km, -90 to 60 °C, 0 to 1,440 minutes of sun,
  0 to 365 cold days for a variety and 1 to 365 on a label, 1 to 1,000 degree-days to bloom, and 0 to
  5 offsets. A garden begins on a real day in the years 0 to 9999, and the calendar's last day can't
  be passed.
- A save has just one spelling. So `-0`, a number outside C's `int64_t`, a spot with only some of its
  three fields, and a gap in the bulbs' numbers are all damage. A version has no sign or leading zero
  either, but may have any number of digits.
- A loaded record has to be within the ranges of the inputs, and within these limits of growth:
  - A shoot takes two days, so leaves and bloom dates fall from 3 February to 1 August. A bulb can be
    resting from 3 February, or from 1 May if it was bought, to the morning of 1 September.
  - It has no more cold, warmth or earnings than its season so far could give, whenever it was bought,
    or than a whole season could if it's spent or dead. A day gives at most 60 degree-days, and under
    3,900 mg. That makes 274 cold days in a winter, 181 days in leaf, and no daughter over 1,411,800 mg.
  - It may have burned a thousandth of its weight, rounded down, for each day that the earliest daughter
    could have been dormant, even if it was bought later. That's each day since 3 February if it's
    resting, 211 days and each since 1 September if it's waiting, and 485 days at any later stage. So a
    bought bulb of 35 g that's resting on 1 May 2027 loads with up to 3,045 mg burned.
  - A record doesn't show its label, so any bought bulb may have up to 365 more cold days, unless it's
    resting in May. A daughter may not.
  - Its stage and its flower fit its warmth, and its leaves and reserves fit what sprouting leaves.
  - A plant in leaf bloomed this year, if at all. A daughter wakes no sooner than the September after
    her mother's bloom, and her own is in a later year.
  - Only a spent bulb has a first daughter's number. It's above her own, even if she left none.
