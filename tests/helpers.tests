import crc
import time { Date }
import ../bulb { BulbId }
import ../spot { Area, Spot }
import ../tulips { Garden }
import ../variety { Variety }
import ../weather { Weather }

pub const favorite = Variety {
  tag: 7,
  flowering_weight: 15_000,
  cold_days: 98,
  warmth_to_bloom: 300,
  max_offsets: 2,
}

// The variety of the owner's cases, and of the stored saves.
pub const tagged = Variety { ..favorite, tag: 1 }

pub fn date(year: Int, month: Int, day: Int) -> Date {
  Date.of(year, month, day) else panic("a test names a real date")
}

pub fn spot_at(x: Int, depth: Int = 15) -> Spot { Spot { x, y: 0, depth } }

pub fn row_from(min_x: Int, max_x: Int) -> Area { Area { min_x, min_y: 0, max_x, max_y: 0 } }

pub fn october_garden() -> Garden { Garden.new(2027, 10, 15) }

pub fn buy_and_plant(edit garden: Garden, weight: Int = 35_000, spot: Spot = spot_at(0)) -> BulbId {
  id = garden.buy(favorite, weight)
  garden.plant(id, spot)
  id
}

// An October garden with a bulb of the tagged variety at each spot.
pub fn garden_of(spots: [Spot], weight: Int = 35_000) -> Garden {
  var garden = october_garden()
  for spot in spots { garden.plant(garden.buy(tagged, weight), spot) }
  garden
}

// A day at the given temperature, with a heated shed.
pub fn day_at(outdoors: Int) -> Weather { Weather { outdoors, shed: 170, sunshine: 300 } }

pub fn pass_days(edit garden: Garden, days: Int, weather: Weather) {
  for _ in 0..days { garden.pass_day(weather) }
}

// Roughly the monthly means of the central Netherlands.
const dutch_temperatures = [36, 39, 65, 98, 134, 162, 183, 179, 147, 109, 70, 42]
const dutch_sunshine = [130, 190, 270, 390, 430, 420, 420, 380, 300, 230, 130, 110]

pub fn dutch_day(today: Date) -> Weather {
  month = today.month - 1
  Weather { outdoors: dutch_temperatures[month], shed: 170, sunshine: dutch_sunshine[month] }
}

// Passes ordinary Dutch days until the morning of the given one.
pub fn pass_until(edit garden: Garden, year: Int, month: Int, day: Int) {
  while garden.date() < date(year, month, day) { garden.pass_day(dutch_day(garden.date())) }
}

pub fn daughter_weights(garden: Garden, id: BulbId) -> List<Int> {
  garden.records().filter(bulb => bulb.mother == id).map(bulb => bulb.weight)
}

// Like day_at, with six hours of sun.
pub fn sunny_day_at(outdoors: Int) -> Weather { Weather { ..day_at(outdoors), sunshine: 360 } }

// Plain weather has just two kinds of day, at 5 °C and at 13 °C.
pub fn plain_day(is_cold: Bool) -> Weather {
  sunny_day_at(if is_cold { 50 } else { 130 })
}

// Passes plain days until the morning of the given one. Those from November to February are cold.
pub fn pass_plain_days_until(edit garden: Garden, year: Int, month: Int, day: Int) {
  while garden.date() < date(year, month, day) {
    garden.pass_day(plain_day(is_cold: not 3 <= garden.date().month <= 10))
  }
}

// Passes some or all of a season, which is 260 plain days from 15 October. The first 140 are cold.
pub fn pass_season(edit garden: Garden, from_day: Int = 0, to_day: Int = 260) {
  for day in from_day..to_day { garden.pass_day(plain_day(is_cold: day < 140)) }
}

// The garden of the saves in these tests, with one bulb planted on the first day of the season.
pub fn one_bulb_garden() -> Garden { garden_of([Spot { x: -20, y: 30, depth: 15 }]) }

// Just the spot of that garden's bulb.
pub const one_bulb_bed = Area { min_x: -20, min_y: 30, max_x: -20, max_y: 30 }

// Ends some lines with their checksum, as a save does.
pub fn with_checksum(body: Str) -> Text { "{body}end {Int(crc.crc32(0, body)).hex(8)}\n" }

// Replaces some text in a save wherever it appears, and works out the checksum again.
pub fn edited(save: Str, before: Str, after: Str) -> Text {
  expect save.contains(before)
  with_checksum(save[..save.size - "end 00000000\n".size].replace(before, after))
}
