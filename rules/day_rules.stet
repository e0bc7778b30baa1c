// What one day does to a bulb, in terms of its record on that morning: how it counts cold and
// warmth, spends its reserves, and wakes, sprouts, flowers and dies.

import time { Date }
import ../bulb { Bulb, Stage }
import ../weather { Weather }

// The bulb stays where it is, and wakes, sprouts, flowers and dies down on the day that it should.
pub spec fn is_a_day_older(before: Bulb, after: Bulb, today: Date, weather: Weather) -> Bool {
  after.spot == before.spot
    and after.stage == stage_after(before, today, weather)
    and after.cold_days == cold_days_after(before, today, weather)
    and counts_warmth(before, after, today, weather)
    and spends_by_the_rule(before, after)
    and flowers_on_time(before, after, weather)
}

spec fn stage_after(bulb: Bulb, today: Date, weather: Weather) -> Stage {
  match bulb.stage {
    :resting => if is_wintering(bulb, today) { :waiting } else { :resting }
    :waiting => {
      if not is_due_to_sprout(bulb, today, weather) {
        return if (today.month, today.day) == (5, 31) { :missed_spring } else { :waiting }
      }

      if left_after_shoot(bulb) > 0 { :in_leaf } else { :too_deep }
    }
    :in_leaf => {
      is_ripe = today.month >= 8 or is_past_bloom_by(bulb, weather, 750)
      if is_ripe { :spent } else { :in_leaf }
    }
    :spent | :missed_spring | :too_deep => bulb.stage
  }
}

// A bulb's winter begins when it wakes in September, and ends when it sprouts or after 31 May.
spec fn is_wintering(bulb: Bulb, today: Date) -> Bool {
  bulb.stage is :waiting or bulb.stage is :resting and not 2 <= today.month <= 8
}

spec fn cold_days_after(bulb: Bulb, today: Date, weather: Weather) -> Int {
  is_counted = is_wintering(bulb, today) and lay_in_the_cold(bulb, weather)
  bulb.cold_days + if is_counted { 1 } else { 0 }
}

// Says whether the bulb spent this day at 9 °C or below.
spec fn lay_in_the_cold(bulb: Bulb, weather: Weather) -> Bool {
  if bulb.spot is none { weather.shed <= 90 } else { weather.outdoors <= 90 }
}

// This checks the rule, and so any code that follows it. A bulb gains at most one cold day, and
// only if it really was cold.
pub proof fn no_cold_is_made_up(before: Bulb, after: Bulb, today: Date, weather: Weather) {
  require is_a_day_older(before, after, today, weather)
  claim after.cold_days == before.cold_days
    or after.cold_days == before.cold_days + 1 and lay_in_the_cold(after, weather)
}

spec fn is_pushing_a_shoot(bulb: Bulb, today: Date) -> Bool {
  bulb.stage is :waiting and bulb.spot is not none and 2 <= today.month <= 5
}

spec fn warmed(bulb: Bulb, weather: Weather) -> Int { bulb.warmth + max(weather.outdoors, 0) }

spec fn depth_of(bulb: Bulb) -> Int { bulb.spot?.depth else 0 }

spec fn is_due_to_sprout(bulb: Bulb, today: Date, weather: Weather) -> Bool {
  is_chilled = cold_days_after(bulb, today, weather) >= bulb.variety.cold_days
  needed = if is_chilled { 1000 + 50 * depth_of(bulb) } else { 2000 + 100 * depth_of(bulb) }
  is_pushing_a_shoot(bulb, today) and warmed(bulb, weather) >= needed
}

spec fn is_past_bloom_by(bulb: Bulb, weather: Weather, degree_days: Int) -> Bool {
  warmed(bulb, weather) >= 10 * (bulb.variety.warmth_to_bloom + degree_days)
}

spec fn sprouts(before: Bulb, after: Bulb) -> Bool {
  before.stage is :waiting and after.stage is :in_leaf
}

// Warmth counts toward sprouting, and then starts again from nothing.
spec fn counts_warmth(before: Bulb, after: Bulb, today: Date, weather: Weather) -> Bool {
  if sprouts(before, after) { return after.warmth == 0 }
  is_counted = before.stage is :in_leaf or is_pushing_a_shoot(before, today)
  after.warmth == if is_counted { warmed(before, weather) } else { before.warmth }
}

spec fn left_after_breathing(bulb: Bulb) -> Int { bulb.reserves - bulb.reserves / 1000 }

spec fn left_after_shoot(bulb: Bulb) -> Int { left_after_breathing(bulb) - 40 * depth_of(bulb) }

// Reserves go only to breathing while dormant, and to the shoot, leaves and bud on the day of
// sprouting. Leaves grow on no other day.
spec fn spends_by_the_rule(before: Bulb, after: Bulb) -> Bool {
  if sprouts(before, after) {
    leaf_cost = left_after_shoot(before) / 2
    left = left_after_shoot(before) - leaf_cost
    return after.leaf_area == 2 * leaf_cost
      and after.leaves == (if after.flower is :bud { 4 } else { 1 })
      and after.reserves == left - (if after.flower is :bud { left / 2 } else { 0 })
  }

  (after.leaves, after.leaf_area) == (before.leaves, before.leaf_area) and match after.stage {
    :resting | :waiting => after.reserves == left_after_breathing(before)
    :missed_spring if before.stage is :waiting => after.reserves == left_after_breathing(before)
    :too_deep if before.stage is :waiting => after.reserves == 0
    else => after.reserves == before.reserves
  }
}

// A bud opens on the day that it has its variety's warmth, and drops its petals 150 degree-days
// later. A plant never comes up with its flower open or cut.
spec fn flowers_on_time(before: Bulb, after: Bulb, weather: Weather) -> Bool {
  if sprouts(before, after) { return after.flower is :bud | :too_small | :too_little_cold }

  is_growing = before.stage is :in_leaf and before.flower is :bud | :open
  after.flower
    == if is_growing and is_past_bloom_by(before, weather, 150) {
      :seed_pod
    } else if is_growing and is_past_bloom_by(before, weather, 0) {
      :open
    } else {
      before.flower
    }
}

// It gets today's date if its bud opened today, and otherwise keeps whatever it had.
pub spec fn dates_its_bloom(before: Bulb, after: Bulb, today: Date) -> Bool {
  has_opened = before.flower is :bud and after.flower is :open | :seed_pod
  if has_opened { after.bloom == today } else { after.bloom == before.bloom }
}

// The rest describes the middle of a day, when each bulb has had its weather and ripe plants have
// yet to die down. Only the helpers' claims use it.

pub spec fn is_ripe(bulb: Bulb, today: Date) -> Bool {
  bulb.stage is :in_leaf
    and (today.month >= 8 or bulb.warmth >= 10 * (bulb.variety.warmth_to_bloom + 750))
}

pub spec fn has_had_its_weather(before: Bulb, after: Bulb, today: Date, weather: Weather) -> Bool {
  by_evening = if is_ripe(after, today) { Bulb { ..after, stage: :spent } } else { after }
  is_a_day_older(before, by_evening, today, weather)
}
