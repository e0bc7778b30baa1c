# Notes

## Open questions about the spec
- **Which hemisphere?** The gardener is Dutch, so the seasons follow the northern calendar. A
  southern garden would have to shift its dates by six months.
- **When is a bulb "large enough"?** It's judged by its weight when it was formed or bought, since a
  tulip makes its flower in summer. What it burns in storage doesn't change the verdict.
- **What is "required cold"?** A number of days at 9 °C or below, between 1 September and the day the
  shoot comes up. They needn't be in a row, and days in a cold shed count.
- **Whose growth figures?** The spec gives none. These were chosen so that a 35 g bulb in a Dutch
  year flowers in April and leaves a bulb of its own size and two offsets. They aren't measured.

## Rules that must always hold
1. A bulb flowers only if it was large enough and got the cold that its variety needs.
2. Every daughter has exactly one mother, and is of her variety.
3. Daughters never get more food than their mother had left and her leaves produced.
4. Lifting loses no bulb: each one that's dug up is in exactly one pile, and the display pile has
   just those that are large enough to flower.
5. My records are never rewritten: a bulb keeps its number, variety, weight, mother and bloom date.
6. An action that's refused changes nothing.
