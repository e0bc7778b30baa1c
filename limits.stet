// The limits that growth keeps one bulb's record within. A loaded record is held to them, so its
// numbers may be anything until they've been tested.
//
// Many limits depend on the date, because a record that's within them today has to be within them
// tomorrow, or a garden could load once and not again. They state the growth figures again on
// purpose. If those change, saves from before still have to load.

part proofs/limits

import time { Date }
import ./bulb { Bulb }
import ./lifting
import ./spot { Area }
import ./variety { Milligrams, max_bought_weight }
import ./weather { Weather }
import ./rules/day_rules
import ./rules/descent_rules
import ./rules/flower_rules
import ./rules/food_rules
import ./rules/light_rules
import ./rules/load_rules
import ./rules/range_rules
import ./rules/record_rules
import ./rules/season_rules

// In tenths of a degree-day. The slowest bulb to sprout is 100 cm deep and short of cold.
const max_daily_warmth = 600
const max_warmth_to_sprout = 12_000

// A shoot takes at least two days of February, so 3 February is the first morning in leaf, and the
// first on which a daughter can be resting.
const first_day_in_leaf = 34

// In a leap year, from 3 February to 1 August, from 3 February to 31 August, and from 1 September
// to 31 May.
const max_days_in_leaf = 181
const max_days_resting = 211
const max_days_waiting = 274

// The most cold days on a grower's label.
const max_label_days = 365

// A plant's own shade keeps it below this, however large it is.
const max_daily_earnings = 3900

// A mother keeps at most half of her own weight, so no line passes twice a spring's earnings.
const max_weight = 2 * max_days_in_leaf * max_daily_earnings

// Says whether a bulb's record is within the limits on the morning of the given day.
pub fn allow(bulb: Bulb, today: Date) -> Bool {
  claim never panics
  claim if result { range_rules.has_sane_values(bulb, today) }
  claim if result { range_rules.has_sound_depth_and_traits(bulb) }
  claim if result {
    flower_rules.flowers_by_the_rule(bulb) and food_rules.has_sound_stores(bulb)
  }

  claim if result {
    record_rules.is_planted_if_in_leaf(bulb) and season_rules.waits_only_in_season(bulb, today)
  }

  has_possible_origin(bulb) and 0 <= bulb.reserves <= bulb.weight and match bulb.stage {
    :resting => can_rest(bulb, today) and is_dormant_after(bulb, days_since_first_leaf(today), 0)
    :waiting => can_wait(bulb, today)
    :in_leaf => can_be_in_leaf(bulb, today)
    :spent => can_be_spent(bulb, today)
    :missed_spring => is_dormant_after(bulb, max_days_resting, max_days_waiting)
    :too_deep => can_be_too_deep(bulb)
  }
}

fn has_possible_origin(bulb: Bulb) -> Bool {
  bulb.variety.is_valid()
    and (bulb.spot?.is_valid() else true)
    and 1 <= bulb.weight <= (if bulb.mother is none { max_bought_weight } else { max_weight })
    and (bulb.stage is :spent or (bulb.first_daughter, bulb.daughter_count) == (0, 0))
}

fn can_rest(bulb: Bulb, today: Date) -> Bool {
  // A cooled bulb only rests if it was bought after May.
  first_month = if bulb.cold_days > 0 { 6 } else { 5 }
  has_begun = if bulb.mother is none {
    today.month >= first_month
  } else {
    days_since_first_leaf(today) >= 0
  }

  has_begun and (today.month <= 8 or (today.month, today.day) == (9, 1))
}

fn can_wait(bulb: Bulb, today: Date) -> Bool {
  not 6 <= today.month <= 8 and is_dormant_after(bulb, max_days_resting, days_since_waking(today))
}

// It hasn't sprouted, and has rested and then waited for no more than so many days.
fn is_dormant_after(bulb: Bulb, rested: Int, waited: Int) -> Bool {
  // Warmth counts from 1 February.
  days_of_spring = max(waited - 153, 0)
  has_no_growth(bulb)
    and bulb.reserves >= least_reserves(bulb, rested + waited)
    and has_possible_cold(bulb, waited)
    and 0 <= bulb.warmth <= days_of_spring * max_daily_warmth
    and bulb.warmth < max_warmth_to_sprout
}

// A record doesn't show its label, so any bulb that was bought may have had the longest.
fn has_possible_cold(bulb: Bulb, waited: Int) -> Bool {
  0 <= bulb.cold_days <= waited + if bulb.mother is none { max_label_days } else { 0 }
}

fn can_be_too_deep(bulb: Bulb) -> Bool {
  spot = bulb.spot else return false
  has_no_growth(bulb)
    and bulb.reserves == 0
    and least_reserves(bulb, max_days_resting + max_days_waiting) <= 40 * spot.depth
    and has_possible_cold(bulb, max_days_waiting)
    and 1000 + 50 * spot.depth <= bulb.warmth < max_warmth_to_sprout + max_daily_warmth
}

fn has_no_growth(bulb: Bulb) -> Bool {
  bulb.flower is :undecided
    and bulb.bloom is none
    and (bulb.earnings, bulb.leaves, bulb.leaf_area) == (0, 0, 0)
}

fn can_be_in_leaf(bulb: Bulb, today: Date) -> Bool {
  is_season_of_leaves(today)
    and has_grown_for(bulb, days_since_first_leaf(today))
    and has_possible_cold(bulb, days_since_waking(today))
    and bulb.warmth < warmth_at(bulb, 750)
    and (bulb.bloom?.year else today.year) == today.year
    and has_possible_bloom(bulb, today)
}

fn can_be_spent(bulb: Bulb, today: Date) -> Bool {
  has_grown_for(bulb, max_days_in_leaf)
    and bulb.warmth < warmth_at(bulb, 750) + max_daily_warmth
    and has_possible_bloom(bulb, today)
}

// It has sprouted, and been in leaf for no more than so many days.
fn has_grown_for(bulb: Bulb, days: Int) -> Bool {
  has_possible_flower(bulb)
    and has_possible_leaves(bulb)
    and has_possible_cold(bulb, max_days_waiting)
    and 0 <= bulb.warmth <= days * max_daily_warmth
    // A day that earns anything is above 0 °C, so it adds some warmth too.
    and 0 <= bulb.earnings <= min(days, bulb.warmth) * best_day_for(bulb.weight)
}

fn has_possible_flower(bulb: Bulb) -> Bool {
  is_large = bulb.weight >= bulb.variety.flowering_weight
  is_chilled = bulb.cold_days >= bulb.variety.cold_days
  (opening, petal_fall) = (warmth_at(bulb, 0), warmth_at(bulb, 150))
  has_bloomed = bulb.bloom is not none
  match bulb.flower {
    :undecided => false
    :too_small => not is_large and not has_bloomed
    :too_little_cold => is_large and not is_chilled and not has_bloomed
    :bud => is_large and is_chilled and not has_bloomed and bulb.warmth < opening
    :open => is_large and is_chilled and has_bloomed and opening <= bulb.warmth < petal_fall
    :seed_pod => is_large and is_chilled and has_bloomed and bulb.warmth >= petal_fall
    :cut => is_large and is_chilled and (not has_bloomed or bulb.warmth >= opening)
  }
}

// Sprouting leaves a bulb with a quarter of what the shoot left, or half if it has no flower. Both
// are rounded up, and its reserves don't change again, so they tell how large each leaf is.
fn has_possible_leaves(bulb: Bulb) -> Bool {
  spot = bulb.spot else return false
  is_blind = bulb.flower is :too_small | :too_little_cold
  (max_leaves, area_per_reserve) = if is_blind { (1, 2) } else { (4, 1) }
  if bulb.reserves < 1 or not 0 <= bulb.leaves <= max_leaves { return false }

  (least, most) = ((bulb.reserves - 1) * area_per_reserve, bulb.reserves * area_per_reserve)
  after_shoot = least_reserves(bulb, max_days_resting + max_days_waiting) - 40 * spot.depth
  bulb.leaves * least <= bulb.leaf_area <= bulb.leaves * most
    and max_leaves * least < bulb.weight - 40 * spot.depth
    and max_leaves * most >= after_shoot
}

fn has_possible_bloom(bulb: Bulb, today: Date) -> Bool {
  bloom = bulb.bloom else return true
  bloom < today and is_season_of_leaves(bloom)
}

// The warmth of a plant that's so many degree-days past the opening of its flower.
fn warmth_at(bulb: Bulb, degree_days: Int) -> Int {
  10 * (bulb.variety.warmth_to_bloom + degree_days)
}

fn least_reserves(bulb: Bulb, days_dormant: Int) -> Milligrams {
  bulb.weight - days_dormant * (bulb.weight / 1000)
}

// No bulb has more mm² of leaf than mg of weight. This is what that much makes in full sun.
fn best_day_for(weight: Milligrams) -> Milligrams {
  max_daily_earnings * weight / (25_000 + weight)
}

fn is_season_of_leaves(date: Date) -> Bool {
  days_since_first_leaf(date) >= 0 and (date.month <= 7 or (date.month, date.day) == (8, 1))
}

// The days since 3 February of this year.
fn days_since_first_leaf(today: Date) -> Int { today.day_of_year() - first_day_in_leaf }

// The days since the last 1 September.
fn days_since_waking(today: Date) -> Int {
  match today.month {
    9 => today.day - 1
    10 => today.day + 29
    11 => today.day + 60
    12 => today.day + 90
    else => today.day_of_year() + 121
  }
}
