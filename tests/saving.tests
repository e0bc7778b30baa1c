import ../tulips { Garden }
import ../variety { Variety }
import ./helpers { favorite, october_garden, one_bulb_bed, one_bulb_garden, pass_season }
import ./saves { empty_save, summer_save, winter_save }

test "an empty garden's save has its date, the columns and a checksum" {
  expect october_garden().save() == empty_save
  expect empty_save.size == 230
}

test "a save has a line for every bulb, living or not" {
  var garden = one_bulb_garden()
  pass_season(edit garden)
  expect garden.save() == summer_save
  expect summer_save.size == 550
}

test "a bulb in the shed has empty fields for its spot" {
  var garden = one_bulb_garden()
  pass_season(edit garden, 0, 97)
  _ = garden.lift(one_bulb_bed)
  expect garden.save() == winter_save
}

test "a year always has four digits, a checksum eight, and a tag as many as it needs" {
  var garden = Garden.new(7, 1, 2)
  _ = garden.buy(Variety { ..favorite, tag: Int.min_value() }, 1)
  lines = garden.save().lines()
  expect lines[1] == "0007-01-02"
  expect lines[3]
    == "0,-9223372036854775808,15000,98,300,2,,0,0,1,1,0,,,,waiting,undecided,,0,0,0,0"
  expect Garden.new(2028, 1, 27).save().ends_with("\nend 0023aaa3\n")
}
