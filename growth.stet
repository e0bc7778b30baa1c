// The two halves of a day. Between them the records fit neither today's date nor tomorrow's, so
// they can't be given the Garden. They're inline because a day takes about 4% more work otherwise.

import time { Date }
import ./bulb { Bulb, BulbId }
import ./canopy { Canopy }
import ./division
import ./spot { Spot }
import ./weather { Weather }
import ./rules/day_rules
import ./rules/descent_rules
import ./rules/light_rules
import ./rules/range_rules
import ./rules/record_rules

// Gives each bulb the day's weather, in the shade of that morning.
pub inline fn pass_weather(
  edit bulbs: List<Bulb>,
  first_living: BulbId,
  today: Date,
  weather: Weather,
) {
  proved require record_rules.has_none_alive_before(bulbs, first_living),
    record_rules.are_sound(bulbs)
  proved require weather.is_valid(),
    every bulb in bulbs { range_rules.has_sane_values(bulb, today) }
  claim never panics except [Canopy.add, Canopy.shade_at, canopy.Clump.shade_on]
  claim every bulb in bulbs { range_rules.can_be_divided(bulb) }
  claim record_rules.are_sound(bulbs)
  claim have_had_their_weather(old bulbs, bulbs, today, weather, bulbs.size)

  spec before = bulbs
  canopy = canopy_of(bulbs, first_living)
  for id in first_living..bulbs.size {
    // The claim holds of the bulbs so far.
    invariant have_had_their_weather(before, bulbs, today, weather, id)

    bulbs[id].pass_day(today, weather, canopy)
  }
}

// Replaces each plant whose leaves die down today by its daughters.
pub inline fn end_ripe_growth(edit bulbs: List<Bulb>, first_living: BulbId, today: Date) {
  proved require record_rules.has_none_alive_before(bulbs, first_living),
    record_rules.are_sound(bulbs)
  proved require every bulb in bulbs { range_rules.can_be_divided(bulb) }
  claim never panics
  claim record_rules.are_sound(bulbs)
  claim has_ended_ripe_growth(old bulbs, bulbs, today, old bulbs.size)

  spec before = bulbs
  for id in first_living..bulbs.size {
    // The claims hold of the bulbs so far.
    invariant record_rules.are_sound(bulbs)
    invariant has_ended_ripe_growth(before, bulbs, today, id)

    if bulbs[id].is_ripe(today) { division.replace_by_daughters(edit bulbs, id) }
  }
}

fn canopy_of(bulbs: [Bulb], first_living: BulbId) -> Canopy {
  proved require record_rules.has_none_alive_before(bulbs, first_living)
  proved require every bulb in bulbs {
    record_rules.is_planted_if_in_leaf(bulb) and Size.of(bulb.leaf_area) is not none
  }

  claim never panics except [Canopy.add]
  claim every spot: Spot {
    result.shade_over(spot) == light_rules.shade_over(bulbs, spot)
  }

  proof light_rules.the_dead_cast_no_shade(bulbs[..first_living])
  var canopy = Canopy.new()
  for id in first_living..bulbs.size {
    invariant every spot: Spot {
      canopy.leaves_at(spot) == light_rules.leaves_at(bulbs[..id], spot.x, spot.y)
    }

    // The claim holds of the bulbs so far.
    invariant every spot: Spot {
      canopy.shade_over(spot) == light_rules.shade_over(bulbs[..id], spot)
    }

    proof light_rules.shade_of_one_more(bulbs, id)
    bulb = bulbs[id]
    if bulb.stage is :in_leaf { canopy.add(bulb.planted_spot(), bulb.leaf_area) }
  }

  canopy
}

// How far those loops have got.

// Just the first `done` bulbs have had the day's weather, in the shade of that morning.
spec fn have_had_their_weather(
  before: [Bulb],
  after: [Bulb],
  today: Date,
  weather: Weather,
  done: Int,
) -> Bool {
  before.size == after.size and every id, bulb in before {
    if id < done {
      record_rules.is_sound_change(bulb, after[id])
        and day_rules.has_had_its_weather(bulb, after[id], today, weather)
        and day_rules.dates_its_bloom(bulb, after[id], today)
        and after[id].earnings == bulb.earnings + light_rules.earned(before, bulb, weather)
        and (after[id].stage is not :spent or bulb.stage is :spent)
    } else {
      after[id] == bulb
    }
  }
}

// Among the first `done` bulbs, just those that were ripe have died down.
spec fn has_ended_ripe_growth(before: [Bulb], after: [Bulb], today: Date, done: Int) -> Bool {
  before.size <= after.size and every id, bulb in after {
    if id >= before.size {
      descent_rules.is_just_formed(after, id)
    } else if id < done and day_rules.is_ripe(before[id], today) {
      record_rules.has_died_down(before[id], bulb)
    } else {
      bulb == before[id]
    }
  }
}
