// What the caller reports about each day, and what the calendar says about it.

import time { Date }

// Tenths of a degree Celsius, so 95 is 9.5 °C.
pub type Temperature = Int

// One day's weather.
pub data Weather {
  // The day's mean temperature in the garden, in tenths of a degree Celsius, from -900 to 600.
  outdoors: Temperature,
  // The same, wherever the unplanted bulbs are kept. That may be a refrigerator.
  shed: Temperature,
  // Minutes of sunshine, from 0 to 1,440.
  sunshine: Int,
}

pub fn Weather.is_valid(self) -> Bool {
  -900 <= @outdoors <= 600 and -900 <= @shed <= 600 and 0 <= @sunshine <= 1440
}

pub fn is_cold(temperature: Temperature) -> Bool { temperature <= 90 }

// Returns what the day adds to a plant's growth, in tenths of a degree-day.
pub fn Weather.warmth(self) -> Int { max(@outdoors, 0) }

// A tulip's seasons, in the northern hemisphere. Its winter begins when it wakes in September.
pub type Season = winter | spring | summer

pub fn season_of(date: Date) -> Season {
  match date.month {
    2..=5 => :spring
    6..=8 => :summer
    else => :winter
  }
}

pub fn is_last_day_of_spring(date: Date) -> Bool { date.month == 5 and date.day == 31 }
