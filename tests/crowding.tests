import ../spot { Spot }
import ../variety { Variety }
import ./helpers {
  buy_and_plant, date, daughter_weights, dutch_day, favorite, garden_of, october_garden,
  pass_plain_days_until, pass_until, spot_at,
}

// Returns what the middle bulb of three in a row passes on.
fn food_at_spacing(spacing: Int) -> Int {
  var garden = october_garden()
  for x in [-spacing, 0, spacing] { _ = buy_and_plant(edit garden, 35_000, spot_at(x)) }
  pass_until(edit garden, 2028, 7, 1)
  daughter_weights(garden, 1).sum()
}

test "closer neighbors leave a bulb less food" {
  expect food_at_spacing(0) < food_at_spacing(5) < food_at_spacing(10) < food_at_spacing(12)
  expect food_at_spacing(12) == food_at_spacing(500)
}

test "neighbors shade each other at any depth, and the deeper one is later to bloom and divide" {
  var garden = garden_of([
    Spot { x: -4, y: -4, depth: 15 },
    Spot { x: 4, y: 4, depth: 25 },
    Spot { x: 13, y: 12, depth: 15 },
  ])

  pass_plain_days_until(edit garden, 2028, 7, 1)
  expect garden.blooms(2028).map(bloom => (bloom.bulb, bloom.date))
    == [(0, date(2028, 3, 27)), (2, date(2028, 3, 27)), (1, date(2028, 3, 31))]
  expect garden.records()[..3].map(mother => mother.first_daughter) == [3, 9, 6]
  expect daughter_weights(garden, 0) == [30_772, 9616, 7692]
  expect daughter_weights(garden, 1) == [30_406, 9501, 7601]
  expect daughter_weights(garden, 2) == [32_242, 10_075, 8060]
}

test "a clump that's never lifted crowds itself until it stops flowering" {
  var garden = october_garden()
  _ = buy_and_plant(edit garden)
  pass_until(edit garden, 2037, 7, 1)
  expect List.filled_by(10, i => garden.blooms(2028 + i).size) == [1, 1, 3, 3, 3, 1, 0, 0, 0, 0]

  living = garden.records().filter(bulb => bulb.stage is :resting)
  expect living.size >= 10 and living.all(bulb => bulb.weight < 15_000)
}

// Returns how many flowers a neglected bulb's clump has from its 11th spring to its 60th.
fn late_flowers(depth: Int) -> Int {
  var garden = october_garden()
  _ = buy_and_plant(edit garden, 35_000, spot_at(0, depth))
  pass_until(edit garden, 2087, 7, 1)
  garden.records().count(bulb => bulb.bloom is some(date) and date.year >= 2038)
}

test "in average weather, the favorite's clump at 17 cm or less has no flower from 2038 to 2087" {
  expect late_flowers(each(1..=17)) == 0
}

test "in average weather, the favorite's clump at 20, 22 or 25 cm has flowers in those years" {
  expect late_flowers(each(20, 22, 25)) > 0
}

// As in hosts/c/demo.c, some years are milder than others.
const mildness = [-12, 6, -4, 0, 13]

// Leaves one bulb alone in the demo's weather, and returns its clump's flowers in each of the
// years.
fn flowers_of_clump(
  depth: Int,
  warmth_to_bloom: Int,
  first_year: Int,
  last_year: Int,
) -> List<Int> {
  var garden = october_garden()
  garden.plant(garden.buy(Variety { ..favorite, warmth_to_bloom }, 35_000), spot_at(0, depth))
  while garden.date() < date(last_year, 9, 1) {
    var weather = dutch_day(garden.date())
    weather.outdoors += mildness[garden.date().year % 5]
    garden.pass_day(weather)
  }

  List.filled_by(last_year - first_year + 1, i => garden.blooms(first_year + i).size)
}

const notes: [u8] = embed "../NOTES.md"

fn numbers_in(cell: Str) -> List<Int> {
  cell.words().filter_map(word => word.trim_suffix(",").to_int())
}

test "each row of NOTES.md's table of clumps is true" {
  text = notes.utf8_lossy()
  rows = text.lines().filter(line => line.contains(" cm | "))
  expect rows.size == 6
  for row in rows {
    [_, depth, warmth, years, flowers, _] =
      row.split('|').map(cell => numbers_in(cell)) else panic("a row has four cells")
    counts = flowers_of_clump(depth[0], warmth[0], years[0], years[years.size - 1])
    expect counts
      == if row.contains("each year") { List.filled(counts.size, flowers[0]) } else { flowers }
  }
}
