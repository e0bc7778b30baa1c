// Which problem a call gives when two things are wrong at once.

import ../tulips { Garden }
import ./helpers { garden_of, spot_at, sunny_day_at }

test "the wrong bulb comes before a bad spot or count" {
  var garden = garden_of([spot_at(0)])
  expect garden.plant(1, spot_at(0, depth: 0)) fails :unknown_bulb
  expect garden.plant(0, spot_at(0, depth: 0)) fails :not_in_shed
  expect garden.cut_leaves(1, 0) fails :unknown_bulb
}

test "bad weather comes before the calendar's end" {
  var garden = Garden.new(9999, 12, 31)
  expect garden.pass_day(sunny_day_at(601)) fails :bad_weather
}
