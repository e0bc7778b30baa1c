// What leaves earn from the light, and the shade that they cast.

part proofs/shade

import ../bulb { Bulb }
import ../spot { Spot }
import ../weather { Weather }

// What a bulb adds to its earnings in a day, given the records of every bulb on that morning.
pub spec fn earned(bulbs: [Bulb], bulb: Bulb, weather: Weather) -> Int {
  spot = bulb.spot else return 0
  earned_in_shade(bulb, shade_over(bulbs, spot), weather)
}

// It's all that its leaves produce, less a third for a seed pod.
pub spec fn earned_in_shade(bulb: Bulb, shade: Int, weather: Weather) -> Int {
  if bulb.stage is not :in_leaf { return 0 }
  food = produced(bulb.leaf_area, shade, weather)
  if bulb.flower is :seed_pod { food - food / 3 } else { food }
}

// A milligram takes 10,000 mm² of leaf for a minute of full light, and any day has 120 such minutes
// besides its sunshine. 25,000 mm² of shade halves the light.
pub spec fn produced(leaf_area: Int, shade: Int, weather: Weather) -> Int {
  if weather.outdoors <= 0 or shade < 0 { return 0 }
  leaf_area * (120 + weather.sunshine) * 25_000 / (25_000 + shade) / 10_000
}

// This checks the rule, and so any code that follows it. In any shade, a bulb earns nothing in
// frost or without green leaves, loses nothing, and makes no more than full light would give.
pub proof fn no_food_is_made_up(bulb: Bulb, shade: Int, weather: Weather) {
  require bulb.leaf_area >= 0, weather.sunshine >= 0

  spec food = earned_in_shade(bulb, shade, weather)

  claim if bulb.stage is not :in_leaf or bulb.leaf_area == 0 or weather.outdoors <= 0 { food == 0 }
  claim 0 <= food <= bulb.leaf_area * (120 + weather.sunshine) / 10_000
}

// The area of the green leaves that grow at one point.
pub spec fn leaves_at(bulbs: [Bulb], x: Int, y: Int) -> Int {
  bulbs.sum(bulb => if grows_at(bulb, x, y) { bulb.leaf_area } else { 0 })
}

spec fn grows_at(bulb: Bulb, x: Int, y: Int) -> Bool {
  bulb.stage is :in_leaf and bulb.spot is some(spot) and spot.x == x and spot.y == y
}

// Leaves shade their own point in full, and cast nothing at 12 cm or more.
pub spec fn shade_cast(leaf_area: Int, dx: Int, dy: Int) -> Int {
  if dx * dx + dy * dy >= 144 { 0 } else { leaf_area * (144 - dx * dx - dy * dy) / 144 }
}

// The shade that's cast on a spot from every point around it.
pub spec fn shade_over(bulbs: [Bulb], spot: Spot) -> Int {
  range_list(spot.x - 11, spot.x + 12).sum(x => shade_from_column(bulbs, spot, x))
}

spec fn shade_from_column(bulbs: [Bulb], spot: Spot, x: Int) -> Int {
  range_list(spot.y - 11, spot.y + 12).sum(y => shade_from_point(bulbs, spot, x, y))
}

spec fn shade_from_point(bulbs: [Bulb], spot: Spot, x: Int, y: Int) -> Int {
  shade_cast(leaves_at(bulbs, x, y), x - spot.x, y - spot.y)
}

// How much more shade a spot gets when a point that `had` some leaves gains more.
pub spec fn extra_shade(had: Int, gained: Int, point: Spot, spot: Spot) -> Int {
  (dx, dy) = (point.x - spot.x, point.y - spot.y)
  shade_cast(had + gained, dx, dy) - shade_cast(had, dx, dy)
}
