// Saves that are in the right form, but whose records no garden could have. limits.tests has the
// limits on a single record.

import ../tulips { Garden }
import ./helpers { edited, one_bulb_garden, pass_season, pass_until }
import ./version_1_saves { summer_save, winter_save }

test "a load gives the first problem that applies" {
  impossible = edited(summer_save, "32186", "32187")
  expect Garden.load(impossible) fails :impossible_garden
  damaged = edited(impossible, "8046", "08046")
  expect Garden.load(damaged) fails :damaged_save
  expect Garden.load(edited(damaged, "garden 1", "garden 2")) fails :newer_save
  expect Garden.load(edited(damaged, "garden 1", "garden 0")) fails :not_a_save
}

test "a family whose records break a rule is impossible" {
  (before, after) = each(
    ("2028-03-28,140", "2028-03-28,97"),
    (",15000,", ",35001,"),
    ("\n2,1,", "\n2,2,"),
    ("2,0,0,0,10057", "2,1,0,0,10057"),
    ("2,0,0,0,10057", "2,,0,0,10057"),
    ("2,0,0,0,10057", "2,2,0,0,10057"),
    ("2,0,0,0,10057", "2,-1,0,0,10057"),
    ("32186", "32187"),
    ("42830", "42831"),
    (",,1,3,", ",,1,2,"),
    (",,1,3,", ",,0,3,"),
    (",,1,3,", ",0,1,3,"),
    (",300,2,", ",300,1,"),
    ("7781,0,-20,30,15,resting", "7781,0,-20,30,15,waiting"),
    ("3,1,15000,98,300,2,0,0,0,8046,7781,0,-20,30,15,resting,undecided,,0,0,0,0\n", ""),
    ("7781,0,-20,30,15", "7781,0,-20,30,101"),
    ("42830,-20,30,15", "42830,,,"),
    ("2028-03-28", "2028-07-01"),
    ("undecided,,0,", "undecided,,1,"),
  )

  expect Garden.load(edited(summer_save, before, after)) fails :impossible_garden
}

test "daughters that share their mother's food in the wrong way are impossible" {
  unfair = edited(edited(summer_save, "32186", "32185"), "8046", "8047")
  expect Garden.load(unfair) fails :impossible_garden
}

test "a daughter can't flower in the same year as her mother, or earlier" {
  var garden = one_bulb_garden()
  pass_season(edit garden)
  pass_until(edit garden, 2030, 7, 1)
  expect garden.blooms(2029).size == 1
  expect Garden.load(
    edited(garden.save(), ",2029-", each(",2028-", ",2027-"))
  ) fails :impossible_garden
}

test "a bulb with a value that no call accepts and no growth reaches is impossible" {
  (before, after) = each(
    ("31811", "35001"),
    ("35000", "1000001"),
    ("35000,31811", "1000001,1000001"),
    ("35000,31811", "0,0"),
    ("31811,0", "31811,9000000000000000000"),
    ("waiting", "in_leaf"),
    (",98,", ",366,"),
    (",,,,", ",10000001,0,15,"),
  )

  expect Garden.load(edited(winter_save, before, after)) fails :impossible_garden
}

test "an edit that breaks no rule loads" {
  expect Garden.load(edited(winter_save, ",97,", ",90,")).record(0).cold_days == 90
}
