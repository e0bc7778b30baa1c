// Follows individual tulip bulbs from one spring to the next, for a caller in C.

import time { Date }
import ./bulb { Bulb, BulbId }
import ./canopy { Canopy }
import ./family { Relative }
import ./ground { Ground }
import ./growth
import ./lifting
import ./limits
import ./lineage
import ./problem { Problem }
import ./save_file
import ./spot { Area, Spot }
import ./variety { Milligrams, Variety }
import ./weather { Weather }
import ./rules/action_rules
import ./rules/day_rules
import ./rules/descent_rules
import ./rules/flower_rules
import ./rules/food_rules
import ./rules/lift_rules
import ./rules/light_rules
import ./rules/load_rules
import ./rules/range_rules
import ./rules/record_rules
import ./rules/save_text_rules
import ./rules/season_rules
import ./rules/tree_rules

// The claims are stated in the terms of rules/, which has a file for each subject. Those read the
// same records that C gets, take their numbers from NOTES.md, and call none of the code that they
// judge.
//
// A rule that compares before and after is claimed on each export that edits a Garden, because the
// C header lists a `claim every method` as not proved even when it is. test/hosts.sh fails if such
// an export leaves one out.

// Every bulb that the gardener has ever had, in the ground or in the shed.
pub type Garden {
  today: Date,
  bulbs: List<Bulb> = [],
  // Daily work starts here, so that it doesn't grow with the years. No bulb lives for two of them.
  first_living: Size = 0,
  ground: Ground = Ground.new(),
}
  claim record_rules.has_none_alive_before(@bulbs, @first_living)
  claim @ground.covers(@bulbs)
  claim every bulb in @bulbs { record_rules.is_planted_if_in_leaf(bulb) }
  claim every bulb in @bulbs { range_rules.has_sound_depth_and_traits(bulb) }
  // **Summer.**
  claim every bulb in @bulbs { season_rules.waits_only_in_season(bulb, @today) }
  // **Flowering.**
  claim every bulb in @bulbs { flower_rules.flowers_by_the_rule(bulb) }
  // **Mothers.**
  claim every id in 0..@bulbs.size { descent_rules.has_one_mother(@bulbs, id) }
  claim every id in 0..@bulbs.size { descent_rules.comes_before_her_daughters(@bulbs, id) }
  // **Food.**
  claim every bulb in @bulbs { food_rules.has_sound_stores(bulb) }
  claim every id in 0..@bulbs.size { food_rules.feeds_her_daughters(@bulbs, id) }
  claim every id in 0..@bulbs.size { food_rules.passes_on_her_food(@bulbs, id) }
  claim every id in 0..@bulbs.size { food_rules.has_her_share(@bulbs, id) }
  claim every id in 0..@bulbs.size { food_rules.has_a_fair_weight(@bulbs, id) }
  // **Loading.** Growth never takes a garden outside what `load` accepts.
  claim every bulb in @bulbs { limits.allow(bulb, @today) }
  claim every id in 0..@bulbs.size { descent_rules.follows_her_mother(@bulbs, id, @today) }

// **More food** never gives a mother fewer daughters that are large enough to flower. This compares
// any two mothers in any two gardens, whether they died down or were lifted in leaf.
pub proof fn more_food_costs_no_flower(
  poor: Garden,
  poor_id: BulbId,
  rich: Garden,
  rich_id: BulbId,
) {
  require 0 <= poor_id < poor.bulbs.size, 0 <= rich_id < rich.bulbs.size
  require food_rules.is_fed_no_better(poor.bulbs[poor_id], rich.bulbs[rich_id])
  claim food_rules.large_daughters(poor.bulbs, poor_id)
    <= food_rules.large_daughters(rich.bulbs, rich_id)

  food_rules.compare_daughters(poor.bulbs, poor_id, rich.bulbs, rich_id)
}

// **Cooling** is never passed on, so no daughter has more cold than she could have had by herself.
pub proof fn no_daughter_inherits_cold(garden: Garden, id: BulbId) {
  require 0 <= id < garden.bulbs.size, garden.bulbs[id].mother is not none
  claim season_rules.has_only_its_own_cold(garden.bulbs[id], garden.today)
}

// **Every garden** loads from its save, with the same date and the same records.
pub proof fn every_garden_loads_again(garden: Garden) {
  claim Garden.load(garden.save()).today == garden.today
  claim Garden.load(garden.save()).bulbs == garden.bulbs
}

// **Damage.** A save doesn't load if it's cut short, has bytes added at its end, or has any one
// byte changed.
pub proof fn no_damaged_save_loads(garden: Garden, bytes: [u8]) {
  require save_text_rules.is_damaged_copy(
    bytes,
    save_text_rules.save_of(garden.today, garden.bulbs),
  )
  claim Garden.load(bytes) fails _

  if Garden.load(bytes) returns other {
    save_text_rules.no_save_is_a_damaged_copy(garden.today, garden.bulbs, other.today, other.bulbs)
  }
}

pub data Bloom { bulb: BulbId, date: Date }

// The bulbs from one lifting, with each pile in order of number. They're sorted by weight alone.
// One whose stage is `waiting` has to sprout by the coming 31 May, or it dies at the end of that
// day.
pub data Harvest {
  // Large enough to flower when they sprout, if they get their cold.
  display: List<BulbId>,
  // These need at least another year of leaves.
  growing_on: List<BulbId>,
}

// Makes an empty garden, on the morning of the given day. January is month 1.
export fn Garden.new(year: Int, month: Int, day: Int) -> Garden fails Problem {
  claim if range_rules.is_possible_date(year, month, day) { succeeds } else { fails :bad_date }
  claim if succeeds {
    (result.today.year, result.today.month, result.today.day) == (year, month, day)
      and result.bulbs.is_empty()
  }

  Garden { today: Date.of(year, month, day) else fail :bad_date }
}

// Returns the garden as lines of ASCII text, for the caller to store. The text has no zero byte
// after it, so go by its `size`, and never give it to `strlen`, `fputs` or a plain `%s`.
export fn Garden.save(self) -> Text {
  claim never panics

  // **Saving.**
  claim result == save_text_rules.save_of(@today, @bulbs)

  save_file.write(@today, @bulbs)
}

// Makes a new garden from a save. It takes any bytes, and refuses those that aren't a save, are of
// a newer version, are damaged, or have records that no garden could have.
export fn Garden.load(bytes: [u8]) -> Garden fails Problem {
  // **Loading.**
  claim never panics
  claim if succeeds { bytes == save_text_rules.save_of(result.today, result.bulbs) }
  claim if save_file.read(bytes) fails problem { fails problem }
  claim if save_file.read(bytes) returns saved {
    if load_rules.could_be_a_garden(saved.0, saved.1) {
      succeeds and result.today == saved.0 and result.bulbs == saved.1
    } else {
      fails :impossible_garden
    }
  }

  (today, bulbs) = save_file.read(bytes)
  if not bulbs.all(bulb => limits.allow(bulb, today)) { fail :impossible_garden }
  if not lineage.is_consistent(bulbs, today) { fail :impossible_garden }
  var garden = Garden { today, bulbs }
  garden.skip_the_dead()
  garden
}

// Returns a second garden in the same state. Nothing that's done to one affects the other. In C,
// the result has to hold no garden yet: copying over a live one leaks it, and onto itself aborts.
export fn Garden.copy(self) -> Garden {
  claim never panics
  claim identical(result, self)

  self
}

// Returns the day whose weather the garden is waiting for.
export fn Garden.date(self) -> Date {
  claim never panics
  claim result == @today

  @today
}

// Lends the record of every bulb, indexed by its number, until the garden is next changed.
export fn Garden.records(self) -> [Bulb] {
  claim never panics
  claim result == @bulbs

  @bulbs
}

// Returns a copy of one bulb's record.
export fn Garden.record(self, id: BulbId) -> Bulb fails Problem {
  claim never panics
  claim if 0 <= id < @bulbs.size { succeeds and result == @bulbs[id] } else { fails :unknown_bulb }

  @bulbs.get(id) else fail :unknown_bulb
}

// Puts a new bulb in the shed, and returns its number. One that's bought from 1 May to 31 August
// rests until 1 September. Any other is awake, and has to sprout by the coming 31 May.
export fn Garden.buy(edit self, variety: Variety, weight: Milligrams) -> BulbId fails Problem {
  claim never panics
  claim record_rules.keeps_records(old @bulbs, @bulbs)
  claim @today == old @today and record_rules.gains_no_cold_or_food(old @bulbs, @bulbs)
  claim if fails { identical(self, old self) }
  claim if action_rules.problem_with_purchase(variety, weight, none) is some(problem) {
    fails problem
  } else {
    succeeds
      and action_rules.adds_just_one(old @bulbs, @bulbs, result)
      and action_rules.is_just_bought(@bulbs[result], variety, weight, none, @today)
  }

  @bulbs.push(Bulb.bought(variety, weight, none, @today))
  @bulbs.size - 1
}

// Like `buy`, for a bulb that the grower has cooled. It starts with the 1 to 365 cold days on its
// label. It's awake, and has to sprout by the coming 31 May, unless it's bought from 1 June to
// 31 August. Then it rests until 1 September, and keeps those days.
export fn Garden.buy_cooled(
  edit self,
  variety: Variety,
  weight: Milligrams,
  cold_days: Int,
) -> BulbId fails Problem {
  claim never panics
  claim record_rules.keeps_records(old @bulbs, @bulbs)
  claim @today == old @today
  claim if fails { identical(self, old self) }
  claim if action_rules.problem_with_purchase(variety, weight, cold_days) is some(problem) {
    fails problem
  } else {
    succeeds
      and action_rules.adds_just_one(old @bulbs, @bulbs, result)
      and action_rules.is_just_bought(@bulbs[result], variety, weight, cold_days, @today)
  }

  @bulbs.push(Bulb.bought(variety, weight, cold_days, @today))
  @bulbs.size - 1
}

// Plants a bulb from the shed. Several bulbs may share a spot.
export fn Garden.plant(edit self, id: BulbId, spot: Spot) fails Problem {
  claim never panics
  claim record_rules.keeps_records(old @bulbs, @bulbs)
  claim @today == old @today and record_rules.gains_no_cold_or_food(old @bulbs, @bulbs)
  claim descent_rules.adds_only_daughters(old @bulbs, @bulbs)
  claim if fails { identical(self, old self) }
  claim action_rules.changes_only(old @bulbs, @bulbs, id)
  claim if not 0 <= id < @bulbs.size {
    fails :unknown_bulb
  } else if not action_rules.can_be_planted(old @bulbs[id]) {
    fails :not_in_shed
  } else if not range_rules.is_possible_spot(spot) {
    fails :bad_spot
  } else {
    succeeds and @bulbs[id] == Bulb { ..old @bulbs[id], spot }
  }

  if not @record(id).is_in_shed() { fail :not_in_shed }
  if not spot.is_valid() { fail :bad_spot }
  @bulbs[id].spot = spot
  @ground.note_planting(id)
}

// Cuts off a bud, a flower or a seed pod, which saves the food that would have gone to seed. A bud
// that's cut never gets a bloom date.
export fn Garden.cut_flower(edit self, id: BulbId) fails Problem {
  claim never panics
  claim record_rules.keeps_records(old @bulbs, @bulbs)
  claim @today == old @today and record_rules.gains_no_cold_or_food(old @bulbs, @bulbs)
  claim descent_rules.adds_only_daughters(old @bulbs, @bulbs)
  claim if fails { identical(self, old self) }
  claim action_rules.changes_only(old @bulbs, @bulbs, id)
  claim if not 0 <= id < @bulbs.size {
    fails :unknown_bulb
  } else if not action_rules.has_flower_to_cut(old @bulbs[id]) {
    fails :no_flower
  } else {
    succeeds and @bulbs[id] == Bulb { ..old @bulbs[id], flower: :cut }
  }

  edit bulb = @bulbs.get(id) else fail :unknown_bulb
  bulb.cut_flower()
}

// Cuts off one or more leaves, as a long stem for the vase does. A flowering plant has four, and
// any other has one.
export fn Garden.cut_leaves(edit self, id: BulbId, count: Int) fails Problem {
  claim never panics
  claim record_rules.keeps_records(old @bulbs, @bulbs)
  claim @today == old @today and record_rules.gains_no_cold_or_food(old @bulbs, @bulbs)
  claim descent_rules.adds_only_daughters(old @bulbs, @bulbs)
  claim if fails { identical(self, old self) }
  claim action_rules.changes_only(old @bulbs, @bulbs, id)
  claim if not 0 <= id < @bulbs.size {
    fails :unknown_bulb
  } else if not action_rules.has_leaves_to_cut(old @bulbs[id], count) {
    fails :no_such_leaves
  } else {
    succeeds and action_rules.has_lost_leaves(old @bulbs[id], @bulbs[id], count)
  }

  edit bulb = @bulbs.get(id) else fail :unknown_bulb
  bulb.cut_leaves(count)
}

// Digs up every living bulb in an area, sorts them, and puts them in the shed. A plant that's still
// in leaf stops earning, and yields the daughters that it can afford so far.
export fn Garden.lift(edit self, area: Area) -> Harvest fails Problem {
  claim never panics
  claim record_rules.keeps_records(old @bulbs, @bulbs)
  claim @today == old @today and record_rules.gains_no_cold_or_food(old @bulbs, @bulbs)
  claim descent_rules.adds_only_daughters(old @bulbs, @bulbs)
  claim if area.min_x > area.max_x or area.min_y > area.max_y { fails :bad_area } else { succeeds }
  claim if fails { identical(self, old self) }

  // **Lifting.**
  claim if succeeds {
    every id, bulb in @bulbs {
      is_dug_up = lift_rules.is_dug_up(old @bulbs, id, area)
      lift_rules.is_in_its_pile(result, id, bulb, is_dug_up)
        and if is_dug_up { bulb.spot is none and bulb.stage is :resting | :waiting }
    }
  }

  claim if succeeds { lift_rules.has_only_ids_below(result, @bulbs.size) }
  claim if succeeds { result.display.is_sorted() and result.growing_on.is_sorted() }

  // Nothing alive is left in the area, and nothing outside it is disturbed.
  claim if succeeds {
    every bulb in @bulbs {
      not (record_rules.is_alive(bulb) and lift_rules.is_in(bulb, area))
    }
  }

  claim every id, bulb in old @bulbs { lift_rules.is_in(bulb, area) or @bulbs[id] == bulb }

  // It costs no bulb any of its food, cold or warmth, and the daughters start afresh.
  claim if succeeds {
    every id, bulb in @bulbs {
      if id < old @bulbs.size {
        lift_rules.is_lifted_from((old @bulbs)[id], bulb, area)
      } else {
        record_rules.is_new(bulb) and bulb.stage is :resting
      }
    }
  }

  if not area.is_valid() { fail :bad_area }
  var ids = @ground.take_out(@bulbs, @first_living, area)
  first_daughter = @bulbs.size
  lifting.end_growth_in(edit @bulbs, ids, area)
  proof limits.lifting_keeps_all_within(old @bulbs, @bulbs, @today, area)

  // The plants that were in leaf have just left daughters, which the ground couldn't have listed.
  // They lie in the area too, and they have the highest numbers, so the list stays in order.
  for id in first_daughter..@bulbs.size { ids.push(id) }
  lifting.dig_up(edit @bulbs, ids, area)
}

// Takes every bulb through today's weather, and moves on to tomorrow.
export fn Garden.pass_day(edit self, weather: Weather) fails Problem {
  // These add up shade, which would take billions of plants in one place to overflow.
  claim never panics except [Canopy.add, Canopy.shade_at, canopy.Clump.shade_on]
  claim record_rules.keeps_records(old @bulbs, @bulbs)
  claim descent_rules.adds_only_daughters(old @bulbs, @bulbs)
  claim if fails { identical(self, old self) }
  claim if not range_rules.is_possible_weather(weather) {
    fails :bad_weather
  } else if (old @today).plus_days(1) is some(tomorrow) {
    succeeds and @today == tomorrow
  } else {
    fails :calendar_ended
  }

  // Each bulb wakes, sprouts, flowers and dies down on the right day, and misses no cold day.
  claim if succeeds {
    every id, bulb in old @bulbs {
      day_rules.is_a_day_older(bulb, @bulbs[id], old @today, weather)
    }
  }

  claim every id in old @bulbs.size..@bulbs.size { descent_rules.is_just_formed(@bulbs, id) }

  // **Bloom dates.** A bloom date is the day on which the bud opened.
  claim every id, bulb in old @bulbs { day_rules.dates_its_bloom(bulb, @bulbs[id], old @today) }

  // **Earnings.** Each bulb earns just what its leaves produced, in that morning's shade.
  claim if succeeds {
    every id, bulb in old @bulbs {
      @bulbs[id].earnings == bulb.earnings + light_rules.earned(old @bulbs, bulb, weather)
    }
  }

  if not weather.is_valid() { fail :bad_weather }
  tomorrow = @today.plus_days(1) else fail :calendar_ended
  spec morning = @bulbs
  growth.pass_weather(edit @bulbs, @first_living, @today, weather)
  growth.end_ripe_growth(edit @bulbs, @first_living, @today)
  proof limits.a_day_keeps_all_within(morning, @bulbs, @today, tomorrow, weather)
  @today = tomorrow
  @skip_the_dead()
}

// Returns the flowers that opened in a year, earliest first, and by number within a day.
export fn Garden.blooms(self, year: Int) -> List<Bloom> {
  claim never panics

  // **Flowering.**
  claim every bloom in result {
    @bulbs.get(bloom.bulb) is some(bulb)
      and bulb.bloom == bloom.date
      and bulb.weight >= bulb.variety.flowering_weight
      and bulb.cold_days >= bulb.variety.cold_days
  }

  // No flower of that year is left out.
  claim every id, bulb in @bulbs {
    if bulb.bloom is some(date) and date.year == year { result.has(Bloom { bulb: id, date }) }
  }

  // **Bloom dates.** It lists only that year's flowers, each of them once, in order.
  claim every bloom in result { bloom.date.year == year }
  claim result.all_distinct(bloom => bloom.bulb)
  claim every i in 1..result.size { result[i - 1].date <= result[i].date }
  claim every i in 1..result.size {
    if result[i - 1].date == result[i].date { result[i - 1].bulb < result[i].bulb }
  }

  var blooms = List<Bloom>()
  for id, bulb in @bulbs {
    invariant every j in 0..blooms.size {
      every i in 0..j { blooms[i].bulb < blooms[j].bulb }
    }

    if bulb.bloom is some(date) and date.year == year { blooms.push(Bloom { bulb: id, date }) }
  }

  blooms.sort_by(bloom => bloom.date)
  blooms
}

// Returns a bulb and all of its descendants, living or not. Each is followed by its replacement's
// family and then by each offset's, so indenting by generation draws the tree.
export fn Garden.family_tree(self, id: BulbId) -> List<Relative> fails Problem {
  claim never panics
  claim if 0 <= id < @bulbs.size { succeeds } else { fails :unknown_bulb }

  // **Family trees.**
  claim if succeeds { tree_rules.lists_the_family(@bulbs, id, result) }
  claim if succeeds { tree_rules.has_true_generations(@bulbs, id, result) }
  claim if succeeds { tree_rules.is_in_drawing_order(@bulbs, id, result) }

  if not 0 <= id < @bulbs.size { fail :unknown_bulb }
  family.tree(@bulbs, id)
}

fn Garden.skip_the_dead(edit self) {
  while @first_living < @bulbs.size and not @bulbs[@first_living].is_alive() { @first_living += 1 }
}
