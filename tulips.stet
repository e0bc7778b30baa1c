// Follows individual tulip bulbs from one spring to the next, for a caller in C.

import time { Date }
import ./bulb { Bulb, BulbId }
import ./problem { Problem }
import ./spot { Spot }
import ./variety { Milligrams, Variety, max_bought_weight }
import ./weather { Weather }

// Every bulb that the gardener has ever had, in the ground or in the shed.
pub type Garden { today: Date, bulbs: List<Bulb> = [] }

// Makes an empty garden, on the morning of the given day.
export fn Garden.new(today: Date) -> Garden { Garden { today } }

// Returns the day whose weather the garden is waiting for.
export fn Garden.date(self) -> Date { @today }

// Lends the record of every bulb, indexed by its number, until the garden is next changed.
export fn Garden.records(self) -> [Bulb] { @bulbs }

// Returns a copy of one bulb's record.
export fn Garden.record(self, id: BulbId) -> Bulb fails Problem {
  @bulbs.get(id) else fail :unknown_bulb
}

// Puts a new bulb in the shed, and returns its number.
export fn Garden.buy(edit self, variety: Variety, weight: Milligrams) -> BulbId fails Problem {
  claim if fails { identical(self, old self) }

  if not variety.is_valid() { fail :bad_variety }
  if not 1 <= weight <= max_bought_weight { fail :bad_weight }
  @bulbs.push(Bulb.bought(variety, weight, @today))
  @bulbs.size - 1
}

// Plants a bulb from the shed. Several bulbs may share a spot.
export fn Garden.plant(edit self, id: BulbId, spot: Spot) fails Problem {
  claim if fails { identical(self, old self) }

  if not @record(id).is_in_shed() { fail :not_in_shed }
  if not spot.is_valid() { fail :bad_spot }
  @bulbs[id].spot = spot
}

// Takes every bulb through today's weather, and moves on to tomorrow.
export fn Garden.pass_day(edit self, weather: Weather) fails Problem {
  claim if fails { identical(self, old self) }

  if not weather.is_valid() { fail :bad_weather }
  tomorrow = @today.plus_days(1) else fail :calendar_ended
  for edit bulb in @bulbs { bulb.pass_day(@today, weather) }
  @today = tomorrow
}
