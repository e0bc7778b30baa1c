import ./tests/helpers { favorite }
import ./spot { Spot }

type Near = Int where -3 <= it <= 3

fn bulb_at(x: Int, y: Int) -> Bulb {
  Bulb {
    variety: favorite,
    weight: 1,
    reserves: 1,
    stage: :waiting,
    spot: Spot { x, y, depth: 15 },
  }
}

test "each area gives the bulbs that a search of them all would" (
  points: List<(Near, Near)>,
  corners: List<(Near, Near, Near, Near)>,
) {
  var bulbs = points.map(((x, y)) => bulb_at(x, y)), ground = Ground.new()
  for (a, b, c, d) in corners {
    area = Area { min_x: min(a, c), min_y: min(b, d), max_x: max(a, c), max_y: max(b, d) }
    ids = ground.take_out(bulbs, 0, area)
    expect ids == List.filled_by(bulbs.size, id => id).filter(id => bulbs[id].lies_in(area))

    // Every other one is planted again, in the area's corner.
    for i, id in ids {
      bulbs[id].spot = if i % 2 == 0 { Spot { x: a, y: b, depth: 15 } } else { none }
      if i % 2 == 0 { ground.note_planting(id) }
    }
  }
}

test "the dead don't pile up in ground that's never lifted" {
  var bulbs = List<Bulb>(), ground = Ground.new()
  for year in 0..50 {
    for edit bulb in bulbs { bulb.stage = :spent }
    for x in 0..10 { bulbs.push(bulb_at(x, 1)) }
    expect ground.take_out(bulbs, 10 * year, Area { min_x: 0, min_y: 0, max_x: 9, max_y: 0 }) == []
    expect 10 <= ground.places.size <= 30
  }
}
