// The life of one bulb, which lasts about a year.

import time { Date }
import ./canopy { Canopy }
import ./division
import ./light
import ./problem { Problem }
import ./spot { Area, Spot }
import ./variety { Milligrams, Variety, max_bought_weight }
import ./weather { Weather, is_cold, is_last_day_of_spring, season_of }
import ./rules/day_rules
import ./rules/flower_rules
import ./rules/food_rules
import ./rules/light_rules
import ./rules/range_rules
import ./rules/record_rules

// Bulbs are numbered from 0, in the order that they were bought or formed.
pub type BulbId = Int

pub type Stage =
  // Dormant until 1 September.
  | resting
  // Counting the winter's cold, and then the spring's warmth.
  | waiting
  | in_leaf
  // Used up. Its leaves have died down, and its food has gone to its daughters, if it had enough.
  | spent
  // Dead, because it hadn't sprouted by the end of 31 May.
  | missed_spring
  // Dead, because its reserves ran out before its shoot reached the light.
  | too_deep

pub type Flower =
  // It hasn't sprouted.
  | undecided
  | too_small
  // It was large enough, but sprouted before it had its variety's cold.
  | too_little_cold
  | bud
  | open
  // The petals have fallen, and a third of what the leaves make now goes to seed.
  | seed_pod
  | cut

// All that's known about one bulb.
pub data Bulb {
  variety: Variety,
  // None if it was bought.
  mother: BulbId? = none,
  // Its daughters have consecutive numbers. The first is its replacement, and the rest are offsets.
  first_daughter: BulbId = 0,
  daughter_count: Int = 0,
  // What it weighed when it was bought or formed, in milligrams.
  weight: Milligrams,
  // The part of that weight that it hasn't spent yet.
  reserves: Milligrams,
  // The food that its leaves have produced, apart from any that went to seed.
  earnings: Milligrams = 0,
  // Where it's planted or where it died, or none for the shed.
  spot: Spot? = none,
  stage: Stage,
  // This, like its leaves and food, stays as it last was once it's spent. So only draw a plant
  // whose stage is `in_leaf`.
  flower: Flower = :undecided,
  // The day that its flower opened.
  bloom: Date? = none,
  // The days at 9 °C or below that it had while it was waiting, and any on its grower's label.
  cold_days: Int = 0,
  // Tenths of a degree-day above 0 °C, counted toward sprouting and then again from that day.
  warmth: Int = 0,
  leaves: Int = 0,
  // The area of all of its leaves, in square millimeters.
  leaf_area: Int = 0,
}

const shoot_cost_per_cm = 40
const leaf_area_per_milligram = 2

// In degree-days from when the flower opens, or would have.
const warmth_to_petal_fall = 150
const warmth_to_leaf_fall = 750

// Leaves that are still green in August die down however cool the year has been.
const last_month_in_leaf = 7

// `label_days` is none unless the grower has cooled it.
pub fn Bulb.bought(variety: Variety, weight: Milligrams, label_days: Int?, today: Date) -> Bulb
    fails Problem {
  if not variety.is_valid() { fail :bad_variety }
  if not 1 <= weight <= max_bought_weight { fail :bad_weight }
  if label_days is some(days) and not 1 <= days <= 365 { fail :bad_cold }

  // No bulb can be waiting in summer, and an uncooled one of May is taken to be for the autumn too.
  is_resting = if label_days is none { 5 <= today.month <= 8 } else { season_of(today) is :summer }
  stage: Stage = if is_resting { :resting } else { :waiting }
  Bulb { variety, weight, reserves: weight, stage, cold_days: label_days else 0 }
}

// A daughter forms where her mother lay.
pub fn Bulb.daughter(self, id: BulbId, weight: Milligrams) -> Bulb {
  Bulb { variety: @variety, mother: id, weight, reserves: weight, spot: @spot, stage: :resting }
}

pub fn Bulb.is_dormant(self) -> Bool { @stage is :resting | :waiting }
pub fn Bulb.is_alive(self) -> Bool { @is_dormant() or @stage is :in_leaf }
pub fn Bulb.is_in_shed(self) -> Bool { @is_dormant() and @spot is none }
pub fn Bulb.lies_in(self, area: Area) -> Bool { @spot is some(spot) and area.contains(spot) }
pub fn Bulb.is_large_enough(self) -> Bool { @weight >= @variety.flowering_weight }
pub fn Bulb.planted_spot(self) -> Spot { @spot else panic("a bulb in leaf is in the ground") }
fn Bulb.has_had_its_cold(self) -> Bool { @cold_days >= @variety.cold_days }

pub fn Bulb.pass_day(edit self, today: Date, weather: Weather, canopy: Canopy) {
  proved require weather.is_valid(), range_rules.has_sane_values(self, today)
  proved require flower_rules.flowers_by_the_rule(self), food_rules.has_sound_stores(self)
  proved require record_rules.is_planted_if_in_leaf(self)
  claim never panics except [Canopy.shade_at, canopy.Clump.shade_on]
  claim record_rules.is_sound_change(old self, self)
  claim day_rules.has_had_its_weather(old self, self, today, weather)
  claim day_rules.dates_its_bloom(old self, self, today)
  claim @earnings - old @earnings
    == if old @spot is some(spot) {
      light_rules.earned_in_shade(old self, canopy.shade_over(spot), weather)
    } else {
      0
    }

  if @stage is :in_leaf {
    @earn(weather, canopy)
    @develop_flower(today, weather)
  } else {
    @wait(today, weather)
  }
}

// The steps of a day are inline so that `pass_day` can prove that none of them overflows.
inline fn Bulb.wait(edit self, today: Date, weather: Weather) {
  season = season_of(today)
  if @stage is :resting and season is :winter { @stage = :waiting }

  // A dormant bulb still breathes.
  if @is_dormant() { @reserves -= @reserves / 1000 }

  if @stage is :waiting {
    if is_cold(if @spot is none { weather.shed } else { weather.outdoors }) { @cold_days += 1 }
    if season is :spring and @spot is some(spot) { @push_shoot(spot.depth, weather) }
  }

  if @stage is :waiting and is_last_day_of_spring(today) { @stage = :missed_spring }
}

inline fn Bulb.push_shoot(edit self, depth: Int, weather: Weather) {
  @warmth += weather.warmth()

  // A bulb that's short of cold is slow to start, which gives it more time to get some.
  degree_days = (100 + 5 * depth) * if @has_had_its_cold() { 1 } else { 2 }
  if @warmth >= degree_days * 10 { @sprout(depth) }
}

// Spends the reserves on a shoot, then half of the rest on leaves, and half again on any flower.
inline fn Bulb.sprout(edit self, depth: Int) {
  shoot_cost = depth * shoot_cost_per_cm
  if shoot_cost >= @reserves {
    (@stage, @reserves) = (:too_deep, 0)
    return
  }

  @reserves -= shoot_cost
  leaf_cost = @reserves / 2
  @reserves -= leaf_cost
  @leaf_area = leaf_cost * leaf_area_per_milligram

  @flower = flower_for(@is_large_enough(), @has_had_its_cold())
  if @flower is :bud { @reserves -= @reserves / 2 }

  // A tulip that won't flower puts up one broad leaf.
  @leaves = if @flower is :bud { 4 } else { 1 }
  (@stage, @warmth) = (:in_leaf, 0)
}

table flower_for(is_large_enough: Bool, has_had_its_cold: Bool) -> Flower {
  false | _     => :too_small
  true  | false => :too_little_cold
  true  | true  => :bud
}

inline fn Bulb.earn(edit self, weather: Weather, canopy: Canopy) {
  food = light.food_made(@leaf_area, canopy.shade_at(@planted_spot()), weather)
  seed = if @flower is :seed_pod { food / 3 } else { 0 }
  @earnings += food - seed
}

inline fn Bulb.develop_flower(edit self, today: Date, weather: Weather) {
  @warmth += weather.warmth()
  if @flower is :bud and @is_past_bloom_by(0) { (@flower, @bloom) = (:open, today) }
  if @flower is :open and @is_past_bloom_by(warmth_to_petal_fall) { @flower = :seed_pod }
}

inline fn Bulb.is_past_bloom_by(self, degree_days: Int) -> Bool {
  @warmth >= (@variety.warmth_to_bloom + degree_days) * 10
}

pub fn Bulb.cut_flower(edit self) fails Problem {
  if @stage is not :in_leaf or @flower is not :bud | :open | :seed_pod { fail :no_flower }
  @flower = :cut
}

pub fn Bulb.cut_leaves(edit self, count: Int) fails Problem {
  if @stage is not :in_leaf or not 1 <= count <= @leaves { fail :no_such_leaves }
  @leaf_area = @leaf_area * (@leaves - count) / @leaves
  @leaves -= count
}

pub fn Bulb.is_ripe(self, today: Date) -> Bool {
  @stage is :in_leaf
    and (@is_past_bloom_by(warmth_to_leaf_fall) or today.month > last_month_in_leaf)
}

// Returns the weights of the daughters that it would leave if its leaves died down now.
pub fn Bulb.daughter_weights(self) -> List<Milligrams> {
  division.divide(@reserves + @earnings, @variety, @planted_spot().depth)
}
