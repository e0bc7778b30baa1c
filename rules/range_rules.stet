// The ranges of the numbers that calls accept, and of those that records hold.

import time { Date }
import ../bulb { Bulb }
import ../spot { Spot }
import ../variety { Variety }
import ../weather { Weather }

pub spec fn is_possible_date(year: Int, month: Int, day: Int) -> Bool {
  is_leap_year = year % 4 == 0 and (year % 100 != 0 or year % 400 == 0)
  last_day = match month {
    2 => if is_leap_year { 29 } else { 28 }
    4 | 6 | 9 | 11 => 30
    else => 31
  }

  0 <= year <= 9999 and 1 <= month <= 12 and 1 <= day <= last_day
}

pub spec fn is_possible_variety(variety: Variety) -> Bool {
  1 <= variety.flowering_weight <= 1_000_000
    and 0 <= variety.cold_days <= 365
    and 1 <= variety.warmth_to_bloom <= 1000
    and 0 <= variety.max_offsets <= 5
}

pub spec fn is_possible_spot(spot: Spot) -> Bool {
  -10_000_000 <= spot.x <= 10_000_000
    and -10_000_000 <= spot.y <= 10_000_000
    and 1 <= spot.depth <= 100
}

pub spec fn is_possible_weather(weather: Weather) -> Bool {
  -900 <= weather.outdoors <= 600 and -900 <= weather.shed <= 600 and 0 <= weather.sunshine <= 1440
}

// Whatever the limits say, a record has no value that a call would refuse, no bloom that's yet to
// come, and no amount that's anywhere near overflowing.
pub spec fn has_sane_values(bulb: Bulb, today: Date) -> Bool {
  is_possible_variety(bulb.variety)
    and (if bulb.spot is some(spot) { is_possible_spot(spot) })
    and (if bulb.bloom is some(bloom) { bloom < today })
    and 1 <= bulb.weight <= (if bulb.mother is none { 1_000_000 } else { 1_411_800 })
    and 0 <= bulb.earnings <= 705_900
    and 0 <= bulb.cold_days <= (if bulb.mother is none { 639 } else { 274 })
    and 0 <= bulb.warmth < 18_100
    and 0 <= bulb.leaves <= 4
    and 0 <= bulb.leaf_area <= 2 * bulb.weight
}

// The rules of growth take it that a planted bulb is below the surface, needs some warmth to bloom,
// and makes from 0 to 5 offsets.
pub spec fn has_sound_depth_and_traits(bulb: Bulb) -> Bool {
  (bulb.spot?.depth else 1) >= 1
    and bulb.variety.warmth_to_bloom >= 1
    and 0 <= bulb.variety.max_offsets <= 5
}

// Working out whether it's ripe, and what daughters it leaves, overflows nothing.
pub spec fn can_be_divided(bulb: Bulb) -> Bool {
  bulb.reserves + bulb.earnings <= 3_000_000
    and (bulb.spot?.depth else 1) <= 100
    and bulb.variety.warmth_to_bloom <= 1000
}
