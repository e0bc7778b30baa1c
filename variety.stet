// The traits that a tulip passes on to all of its daughters.

// A weight of bulb, or of the food that's stored in one.
pub type Milligrams = Int

// No tulip bulb comes near this weight, so a larger number is a mistake in the units.
export const max_bought_weight = 1_000_000

pub data Variety {
  // The caller's own number for the variety, to look up its name or color by. It may be anything.
  tag: Int,
  // The least that a bulb has to weigh to flower, from 1 mg to max_bought_weight.
  flowering_weight: Milligrams,
  // How many cold days a bulb needs to flower, from 0 to 365. Most need 84 to 112.
  cold_days: Int,
  // The degree-days above 0 °C from sprouting to flowering, from 1 to 1,000. An early tulip takes
  // about 200, and a late one 450.
  warmth_to_bloom: Int,
  // The most offsets that a bulb makes besides its replacement, from 0 to 5.
  max_offsets: Int,
}

pub fn Variety.is_valid(self) -> Bool {
  1 <= @flowering_weight <= max_bought_weight
    and 0 <= @cold_days <= 365
    and 1 <= @warmth_to_bloom <= 1000
    and 0 <= @max_offsets <= 5
}
