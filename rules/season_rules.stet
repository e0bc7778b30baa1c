// What the time of year allows a bulb's record to show.

import time { Date }
import ../bulb { Bulb }

// No bulb can sprout from 1 June to 31 August, so none is shown as waiting to.
pub spec fn waits_only_in_season(bulb: Bulb, today: Date) -> Bool {
  bulb.stage is not :waiting or not 6 <= today.month <= 8
}

// It has no cold before it wakes, and then no more days of it than its own winter has had.
pub spec fn has_only_its_own_cold(bulb: Bulb, today: Date) -> Bool {
  // A winter has had 122 days by 1 January, and has at most 274.
  days_of_winter = match today.month {
    9 => today.day - 1
    10 => 30 + today.day - 1
    11 => 61 + today.day - 1
    12 => 91 + today.day - 1
    else => min(122 + today.day_of_year() - 1, 274)
  }

  bulb.cold_days <= match bulb.stage {
    :resting => 0
    :waiting | :in_leaf => days_of_winter
    :spent | :missed_spring | :too_deep => 274
  }
}
