// Tries careless gardening and wild weather, and checks what the claims leave open.

import time { Date }
import ../bulb { Bulb }
import ../tulips { Garden }
import ../variety { Variety }
import ../weather { Weather }
import ./helpers {
  buy_and_plant, date, daughter_weights, dutch_day, favorite, october_garden, row_from, spot_at,
}

type Few = Int where 0 <= it <= 20
type Days = Int where 0 <= it <= 150
type Weight = Int where 1 <= it <= 1_000_000
type LabelDays = Int where 1 <= it <= 365
type Depth = Int where 1 <= it <= 100
type Temperature = Int where -900 <= it <= 600
type Sunshine = Int where 0 <= it <= 1440

type Step =
  | buy(Weight)
  | buy_cooled(Weight, LabelDays)
  | plant_shed(Few, Depth)
  | cut_flower(Few)
  | cut_leaves(Few, Few)
  | lift(Few)
  | dutch_days(Days)
  | odd_days(Days, Temperature, Temperature, Sunshine)

// The gardener's own count of each bulb's cold days, the date on which she first saw each bulb, and
// the numbers of those that she bought cooled.
type Diary { cold_days: List<Int> = [], first_seen: List<Date> = [], cooled: List<Int> = [] }

fn Diary.note_new_bulbs(edit self, garden: Garden) {
  @cold_days.grow_to(garden.records().size, 0)
  @first_seen.grow_to(garden.records().size, garden.date())
}

// A daughter's winter begins on the next 1 September. A bought bulb's may have begun already.
fn Diary.is_in_its_winter(self, id: Int, bulb: Bulb, today: Date) -> Bool {
  first_seen = @first_seen[id]
  first_resting_month = if @cooled.has(id) { 6 } else { 5 }
  is_bought_in_spring = bulb.mother is none and first_seen.month < first_resting_month
  year = if is_bought_in_spring { first_seen.year - 1 } else { first_seen.year }
  date(year, 9, 1) <= today < date(year + 1, 6, 1)
}

fn pass_day(edit garden: Garden, edit diary: Diary, weather: Weather) {
  for id, bulb in garden.records() {
    temperature = if bulb.spot is none { weather.shed } else { weather.outdoors }
    if temperature > 90 or bulb.stage is not :resting | :waiting { continue }
    if diary.is_in_its_winter(id, bulb, garden.date()) { diary.cold_days[id] += 1 }
  }

  garden.pass_day(weather)
  diary.note_new_bulbs(garden)
}

fn take_step(edit garden: Garden, edit diary: Diary, step: Step) {
  newest = garden.records().size - 1
  match step {
    :buy(weight) =>
      _ = garden.buy(Variety { ..favorite, tag: weight, max_offsets: weight % 6 }, weight)
    :buy_cooled(weight, days) => {
      diary.cooled.push(garden.buy_cooled(favorite, weight, days))
      diary.cold_days.push(days)
    }
    :plant_shed(spacing, depth) => {
      for id in 0..=newest {
        garden.plant(id, spot_at(id % 5 * spacing, depth)) catch :not_in_shed {}
      }
    }
    :cut_flower(back) => garden.cut_flower(newest - back) catch :unknown_bulb | :no_flower {}
    :cut_leaves(back, count) => {
      garden.cut_leaves(newest - back, count) catch :unknown_bulb | :no_such_leaves {}
    }
    :lift(width) => _ = garden.lift(row_from(0, width))
    :dutch_days(days) => {
      for _ in 0..days { pass_day(edit garden, edit diary, dutch_day(garden.date())) }
    }
    :odd_days(days, outdoors, shed, sunshine) => {
      for _ in 0..days {
        pass_day(edit garden, edit diary, Weather { outdoors, shed, sunshine })
      }
    }
  }

  diary.note_new_bulbs(garden)
}

// Starting in April lets even a short list of steps reach flowers and daughters.
fn april_garden() -> (Garden, Diary) {
  var garden = october_garden(), diary = Diary {}
  for x in [0, 10] { _ = buy_and_plant(edit garden, 35_000, spot_at(x)) }
  diary.note_new_bulbs(garden)
  for _ in 0..2 { take_step(edit garden, edit diary, :dutch_days(90)) }
  (garden, diary)
}

test "whatever she does, every cold day is counted and no food is lost" (steps: List<Step>) {
  var (garden, diary) = april_garden()
  for step in steps { take_step(edit garden, edit diary, step) }

  expect garden.records().map(bulb => bulb.cold_days) == diary.cold_days
  for id, bulb in garden.records() {
    food = bulb.reserves + bulb.earnings
    expected = if bulb.stage is :spent and food >= 300 { food } else { 0 }
    expect daughter_weights(garden, id).sum() == expected
  }
}

test "whatever she does, a garden that's loaded or copied after each step goes on alike" (
  steps: List<Step>,
) {
  var (garden, diary) = april_garden()
  var twin = garden.copy(), twin_diary = copy diary
  for step in steps {
    twin = Garden.load(twin.save()).copy()
    take_step(edit garden, edit diary, step)
    take_step(edit twin, edit twin_diary, step)
    expect (twin.date(), twin.records()) == (garden.date(), garden.records())
  }

  expect twin.lift(row_from(0, 100)) == garden.lift(row_from(0, 100))
}
