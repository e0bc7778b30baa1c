// Why a record that's within the limits today is within them tomorrow.

part of limits

spec fn is_next_day(today: Date, tomorrow: Date) -> Bool {
  if tomorrow.year == today.year {
    tomorrow.day_of_year() == today.day_of_year() + 1
      and (tomorrow.month == today.month and tomorrow.day == today.day + 1
        or tomorrow.month == today.month + 1 and tomorrow.day == 1)
  } else {
    tomorrow.year == today.year + 1
      and today.month == 12
      and today.day == 31
      and tomorrow.month == 1
      and tomorrow.day == 1
  }
}

proof fn a_day_passes(today: Date, tomorrow: Date) {
  require today.plus_days(1) == tomorrow
  claim is_next_day(today, tomorrow)
}

proof fn no_day_beats_the_best(leaf_area: Int, shade: Int, weight: Int, weather: Weather) {
  require 0 <= leaf_area <= shade,
    leaf_area <= weight <= max_weight,
    range_rules.is_possible_weather(weather)
  claim 0 <= light_rules.produced(leaf_area, shade, weather) <= best_day_for(weight)
}

// All that `pass_day` claims of one bulb.
spec fn has_passed_a_day(
  before: Bulb,
  after: Bulb,
  today: Date,
  weather: Weather,
  shade: Int,
) -> Bool {
  day_rules.is_a_day_older(before, after, today, weather)
    and day_rules.dates_its_bloom(before, after, today)
    and record_rules.keeps_record(before, after)
    and flower_rules.flowers_by_the_rule(after)
    and (after.stage is :spent
      or (after.first_daughter, after.daughter_count)
        == (before.first_daughter, before.daughter_count))
    and after.earnings == before.earnings + light_rules.earned_in_shade(before, shade, weather)
}

proof fn rest_keeps_within(
  before: Bulb,
  after: Bulb,
  today: Date,
  tomorrow: Date,
  weather: Weather,
  shade: Int,
) {
  require allow(before, today),
    is_next_day(today, tomorrow),
    range_rules.is_possible_weather(weather)
  require has_passed_a_day(before, after, today, weather, shade)
  require before.stage is :resting
  claim allow(after, tomorrow)
}

proof fn waiting_keeps_within(
  before: Bulb,
  after: Bulb,
  today: Date,
  tomorrow: Date,
  weather: Weather,
  shade: Int,
) {
  require allow(before, today),
    is_next_day(today, tomorrow),
    range_rules.is_possible_weather(weather)
  require has_passed_a_day(before, after, today, weather, shade)
  require before.stage is :waiting
  claim allow(after, tomorrow)
}

proof fn leaf_keeps_within(
  before: Bulb,
  after: Bulb,
  today: Date,
  tomorrow: Date,
  weather: Weather,
  shade: Int,
) {
  require allow(before, today),
    is_next_day(today, tomorrow),
    range_rules.is_possible_weather(weather)
  require has_passed_a_day(before, after, today, weather, shade)
  require before.stage is :in_leaf, shade >= before.leaf_area
  claim allow(after, tomorrow)

  no_day_beats_the_best(before.leaf_area, shade, before.weight, weather)
}

proof fn death_keeps_within(bulb: Bulb, today: Date, tomorrow: Date) {
  require allow(bulb, today), is_next_day(today, tomorrow), not record_rules.is_alive(bulb)
  claim allow(bulb, tomorrow)
}

proof fn a_day_keeps_within(
  before: Bulb,
  after: Bulb,
  today: Date,
  tomorrow: Date,
  weather: Weather,
  shade: Int,
) {
  require allow(before, today),
    is_next_day(today, tomorrow),
    range_rules.is_possible_weather(weather)
  require has_passed_a_day(before, after, today, weather, shade)
  require before.stage is not :in_leaf or shade >= before.leaf_area
  claim allow(after, tomorrow)

  match before.stage {
    :resting => rest_keeps_within(before, after, today, tomorrow, weather, shade)
    :waiting => waiting_keeps_within(before, after, today, tomorrow, weather, shade)
    :in_leaf => leaf_keeps_within(before, after, today, tomorrow, weather, shade)
    :spent | :missed_spring | :too_deep => death_keeps_within(before, today, tomorrow)
  }
}

proof fn a_share_is_no_more_than_the_whole(bulbs: [Bulb], id: Int, mother: Int) {
  require record_rules.are_sound(bulbs), 0 <= id < bulbs.size, bulbs[id].mother == mother
  claim 0 <= mother < id
    and bulbs[mother].stage is :spent
    and bulbs[mother].variety == bulbs[id].variety
  claim 300 <= bulbs[id].weight <= bulbs[mother].reserves + bulbs[mother].earnings

  spec food = bulbs[mother].reserves + bulbs[mother].earnings
  food_rules.more_food_leaves_more(food, food, bulbs[mother].daughter_count - 1)
}

proof fn a_daughter_starts_within(daughter: Bulb, mother: Bulb, today: Date) {
  require allow(mother, today), mother.stage is :spent
  require record_rules.is_new(daughter), daughter.stage is :resting, daughter.mother is not none
  require daughter.first_daughter == 0,
    daughter.spot == mother.spot,
    daughter.variety == mother.variety
  require 300 <= daughter.weight <= mother.reserves + mother.earnings
  require days_since_first_leaf(today) >= 0, today.month <= 8
  claim allow(daughter, today)
}

pub proof fn a_day_keeps_all_within(
  before: [Bulb],
  after: [Bulb],
  today: Date,
  tomorrow: Date,
  weather: Weather,
) {
  require load_rules.could_be_a_garden(today, before), record_rules.are_sound(after)
  require today.plus_days(1) == tomorrow, range_rules.is_possible_weather(weather)
  require before.size <= after.size
  require every id, bulb in before {
    has_passed_a_day(bulb, after[id], today, weather, shade_on(before, bulb))
  }

  require every id in before.size..after.size { descent_rules.is_just_formed(after, id) }
  require every id in before.size..after.size { was_in_leaf(before, after[id].mother) }
  claim load_rules.could_be_a_garden(tomorrow, after)

  a_day_passes(today, tomorrow)
  prove every id in 0..before.size { allow(after[id], tomorrow) } by {
    if before[id].spot is some(spot) { light_rules.a_plant_shades_itself(before, id, spot) }
    a_day_keeps_within(
      before[id],
      after[id],
      today,
      tomorrow,
      weather,
      shade_on(before, before[id]),
    )
  }

  prove every id in before.size..after.size { allow(after[id], tomorrow) } by {
    if after[id].mother is some(mother) {
      a_share_is_no_more_than_the_whole(after, id, mother)
      a_daughter_starts_within(after[id], after[mother], tomorrow)
    }
  }

  prove every id in 0..after.size { descent_rules.follows_her_mother(after, id, tomorrow) }
}

spec fn shade_on(bulbs: [Bulb], bulb: Bulb) -> Int {
  if bulb.spot is some(spot) { light_rules.shade_over(bulbs, spot) } else { 0 }
}

spec fn was_in_leaf(bulbs: [Bulb], id: Int?) -> Bool {
  id is some(number) and bulbs.get(number) is some(bulb) and bulb.stage is :in_leaf
}

pub proof fn lifting_keeps_all_within(before: [Bulb], after: [Bulb], today: Date, area: Area) {
  require load_rules.could_be_a_garden(today, before), record_rules.are_sound(after)
  require lifting.has_ended_growth(before, after, area, before.size)
  claim load_rules.could_be_a_garden(today, after)

  prove every id in before.size..after.size { allow(after[id], today) } by {
    if after[id].mother is some(mother) {
      a_share_is_no_more_than_the_whole(after, id, mother)
      a_daughter_starts_within(after[id], after[mother], today)
    }
  }
}
