// Good saves of version 1: the bytes that a garden writes, and how it goes on once it's loaded.

import time { Date }
import ../bulb { Bulb }
import ../save_file { read, write }
import ../tulips { Bloom, Garden, Harvest }
import ../variety { Variety }
import ./helpers {
  date, daughter_weights, favorite, october_garden, one_bulb_bed, one_bulb_garden, pass_season,
  spot_at,
}

// The three saves below have to load in every later release, so never change them.

const columns = "bulb,tag,flowering_weight,cold_needed,warmth_to_bloom,max_offsets,mother,first_daughter,daughter_count,weight,reserves,earnings,x,y,depth,stage,flower,bloom,cold_days,warmth,leaves,leaf_area"

pub const empty_save = """
  tulip garden 1
  2027-10-15
  {columns}
  end 51c1ec2c

  """

// `one_bulb_garden` after its season.
pub const summer_save = """
  tulip garden 1
  2028-07-01
  {columns}
  0,1,15000,98,300,2,,1,3,35000,7459,42830,-20,30,15,spent,seed_pod,2028-03-28,140,10530,4,29834
  1,1,15000,98,300,2,0,0,0,32186,31033,0,-20,30,15,resting,undecided,,0,0,0,0
  2,1,15000,98,300,2,0,0,0,10057,9718,0,-20,30,15,resting,undecided,,0,0,0,0
  3,1,15000,98,300,2,0,0,0,8046,7781,0,-20,30,15,resting,undecided,,0,0,0,0
  end 5f841cfb

  """

// The same garden after 97 days, with its bulb lifted.
pub const winter_save = """
  tulip garden 1
  2028-01-20
  {columns}
  0,1,15000,98,300,2,,0,0,35000,31811,0,,,,waiting,undecided,,97,0,0,0
  end 73ba5758

  """

test "an empty garden's save has its date, the columns and a checksum" {
  expect october_garden().save() == empty_save
  expect empty_save.size == 230
}

test "a save has a line for every bulb, living or not" {
  var garden = one_bulb_garden()
  pass_season(edit garden)
  expect garden.save() == summer_save
  expect summer_save.size == 550
}

test "a bulb in the shed has empty fields for its spot" {
  var garden = one_bulb_garden()
  pass_season(edit garden, 0, 97)
  _ = garden.lift(one_bulb_bed)
  expect garden.save() == winter_save
}

test "a year always has four digits, a checksum eight, and a tag as many as it needs" {
  var garden = Garden.new(7, 1, 2)
  _ = garden.buy(Variety { ..favorite, tag: Int.min_value() }, 1)
  lines = garden.save().lines()
  expect lines[1] == "0007-01-02"
  expect lines[3]
    == "0,-9223372036854775808,15000,98,300,2,,0,0,1,1,0,,,,waiting,undecided,,0,0,0,0"
  expect Garden.new(2028, 1, 27).save().ends_with("\nend 0023aaa3\n")
}

test "any records read back as they were written" (today: Date, bulbs: List<Bulb>) {
  expect read(write(today, bulbs)) == (today, bulbs)
}

test "an empty garden loads with its date, and numbers its first bulb 0" {
  var garden = Garden.load(empty_save)
  expect garden.date() == date(2027, 10, 15) and garden.records().is_empty()
  expect garden.buy(favorite, 35_000) == 0
}

test "a loaded garden has its flowers, its families and its bulbs to lift" {
  var garden = Garden.load(summer_save)
  expect garden.save() == summer_save
  expect garden.blooms(2028) == [Bloom { bulb: 0, date: date(2028, 3, 28) }]
  expect garden.family_tree(0).map(relative => relative.bulb) == [0, 1, 2, 3]
  expect garden.lift(one_bulb_bed) == Harvest { display: [1], growing_on: [2, 3] }
  expect garden.buy(favorite, 35_000) == 4
}

test "saving and loading on every morning of the season changes nothing" {
  var garden = one_bulb_garden()
  for day in 0..260 {
    garden = Garden.load(garden.save())
    pass_season(edit garden, day, day + 1)
  }

  expect garden.save() == summer_save
}

test "a half-chilled bulb that's loaded from the shed keeps its cold" {
  var garden = Garden.load(winter_save)
  garden.plant(0, spot_at(0))
  pass_season(edit garden, 97)
  expect garden.record(0).bloom == date(2028, 3, 28)
  expect daughter_weights(garden, 0) == [32_186, 10_057, 8046]
}
