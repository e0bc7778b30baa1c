// Edits each field of a save in turn. Any garden that loads has to stand up to later calls.

import ../spot { Area }
import ../tulips { Garden }
import ../variety { Variety }
import ../weather { Weather }
import ./helpers { edited, favorite, october_garden, pass_season, spot_at }

const values = [
  "", "-9223372036854775808", "-1", "0", "1", "2", "4", "100", "274", "1000", "11999", "100000",
  "1000000", "10000000", "9223372036854775807", "resting", "waiting", "in_leaf", "spent",
  "missed_spring", "too_deep", "undecided", "too_small", "too_little_cold", "bud", "open",
  "seed_pod", "cut", "0000-02-03", "2028-02-03", "9999-08-01",
]

// It has a bulb that flowers, one that's too small to, one that's too deep and one in the shed.
fn mixed_save(days: Int) -> Text {
  var garden = october_garden()
  for (weight, depth) in [(35_000, 15), (3000, 15), (500, 20)] {
    garden.plant(garden.buy(favorite, weight), spot_at(0, depth))
  }

  _ = garden.buy(Variety { ..favorite, tag: 8 }, 35_000)
  pass_season(edit garden, 0, days)
  garden.save()
}

// Makes every call over the brightest year, and saves and loads on the way.
fn expect_a_future(take garden: Garden) {
  everywhere = Area { min_x: -10_000_000, min_y: -10_000_000, max_x: 10_000_000, max_y: 10_000_000 }
  for day in 0..370 {
    if day % 61 == 0 {
      var other = Garden.load(garden.save())
      for id in 0..other.records().size {
        other.cut_flower(id) catch :no_flower {}
        other.cut_leaves(id, 1) catch :no_such_leaves {}
        other.plant(id, spot_at(0, 1)) catch :not_in_shed {}
        expect other.family_tree(id)[0].bulb == id
      }

      _ = other.blooms(other.date().year)
      _ = other.lift(everywhere)
      expect Garden.load(other.save()).records() == other.records()
    }

    garden.pass_day(Weather { outdoors: 60, shed: 0, sunshine: 1440 }) catch :calendar_ended {}
  }
}

// Says whether it loads.
fn try_out(save: Str) -> Bool {
  garden = Garden.load(save) catch :damaged_save | :impossible_garden { return false }
  expect garden.save() == save
  expect_a_future(garden)
  true
}

test "a save with any one field edited is refused, or gives a garden that can go on" {
  save = mixed_save(each(0, 120, 173, 260))
  lines = save.lines()
  line = lines[3 + each(0..4)]
  var loaded = 0
  for column in 0..22 {
    for value in values {
      var fields = line.split(',').map(field => Text(field))
      fields[column] = value
      if try_out(edited(save, "\n{line}\n", "\n{fields.join(",")}\n")) { loaded += 1 }
    }
  }

  expect loaded > 0
}

test "a save with its date edited is refused, or gives a garden that can go on" {
  save = mixed_save(each(0, 120, 173, 260))
  var loaded = 0
  for year in ["0000", "2028", "2029", "9999"] {
    for day in ["01-01", "02-03", "05-31", "06-01", "08-01", "08-02", "09-01", "09-02", "12-31"] {
      if try_out(edited(save, "\n{save.lines()[1]}\n", "\n{year}-{day}\n")) { loaded += 1 }
    }
  }

  expect loaded > 0
}

test "a plant that's given all the earnings that load can go on earning" {
  save = mixed_save(173)
  line = save.lines()[3]
  var fields = line.split(',').map(field => Text(field))
  fields[11] = "141050"
  expect try_out(edited(save, line, fields.join(",")))
}
