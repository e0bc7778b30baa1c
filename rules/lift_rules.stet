// What lifting does to each bulb, and which pile it goes in.

import ../bulb { Bulb, BulbId }
import ../spot { Area }
import ../tulips { Harvest }
import ./record_rules

pub spec fn is_in(bulb: Bulb, area: Area) -> Bool {
  bulb.spot is some(spot)
    and area.min_x <= spot.x <= area.max_x
    and area.min_y <= spot.y <= area.max_y
}

// Lifting brings up the dormant bulbs that were in the area, and every daughter that it causes.
pub spec fn is_dug_up(before: [Bulb], id: BulbId, area: Area) -> Bool {
  bulb = before.get(id) else return true
  bulb.stage is :resting | :waiting and is_in(bulb, area)
}

// Lifting ends the growth of a plant in the area, moves a dormant bulb there to the shed, and
// leaves any other as it was.
pub spec fn is_lifted_from(before: Bulb, after: Bulb, area: Area) -> Bool {
  if not (record_rules.is_alive(before) and is_in(before, area)) { return after == before }
  if before.stage is :in_leaf { return record_rules.has_died_down(before, after) }
  after == Bulb { ..before, spot: none }
}

// A bulb that was dug up appears once, in the pile for its weight. Any other is in neither.
pub spec fn is_in_its_pile(harvest: Harvest, id: BulbId, bulb: Bulb, is_dug_up: Bool) -> Bool {
  is_large = bulb.weight >= bulb.variety.flowering_weight
  harvest.display.count_of(id) == (if is_dug_up and is_large { 1 } else { 0 })
    and harvest.growing_on.count_of(id) == (if is_dug_up and not is_large { 1 } else { 0 })
}

pub spec fn has_only_ids_below(harvest: Harvest, end: Int) -> Bool {
  harvest.display.all(id => 0 <= id < end) and harvest.growing_on.all(id => 0 <= id < end)
}
