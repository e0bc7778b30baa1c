// How much food leaves make from the light that reaches them.

import ./variety { Milligrams }
import ./weather { Weather }
import ./rules/light_rules

// Leaves get half of the light when this much leaf, in square millimeters, shades them. So no spot
// can feed more than a certain weight of bulbs, however many grow there.
const half_light_shade = 25_000

// An overcast day is worth this many minutes of sunshine.
const overcast_light = 120

// In full light, a milligram of food takes this many square millimeters of leaf for one minute.
const light_per_milligram = 10_000

// Returns one day's food. The shade includes that of the plant's own leaves.
pub fn food_made(leaf_area: Int, shade: Int, weather: Weather) -> Milligrams {
  claim if leaf_area >= 0 and shade >= 0 and weather.is_valid() { result >= 0 }
  claim if leaf_area == 0 { result == 0 }
  claim if shade >= 0 { result == light_rules.produced(leaf_area, shade, weather) }

  // Shade never helps.
  claim if leaf_area >= 0 and shade >= 0 and weather.sunshine >= 0 {
    result <= leaf_area * (120 + weather.sunshine) / 10_000
  }

  if weather.outdoors <= 0 { return 0 }
  light = leaf_area * (overcast_light + weather.sunshine)
  light * half_light_shade / (half_light_shade + shade) / light_per_milligram
}
