// Why a canopy's squares give the right shade after a plant is added.

part of canopy

spec fn is_in_a_near_square(point: Spot, spot: Spot) -> Bool {
  -1 <= point.x.floor_div(reach) - spot.x.floor_div(reach) <= 1
    and -1 <= point.y.floor_div(reach) - spot.y.floor_div(reach) <= 1
}

// This is why looking in nine squares is enough.
proof fn far_squares_cast_nothing(had: Int, gained: Int, point: Spot, spot: Spot) {
  claim is_in_a_near_square(point, spot) or light_rules.extra_shade(had, gained, point, spot) == 0

  spec dx = point.x - spot.x
  spec dy = point.y - spot.y
  prove is_in_a_near_square(point, spot) or not -12 < dx < 12 or not -12 < dy < 12
}

proof fn one_square_changes(before: Canopy, after: Canopy, point: Spot, gained: Int, spot: Spot) {
  spec column = point.x.floor_div(reach)
  spec row = point.y.floor_div(reach)
  spec extra = light_rules.extra_shade(before.leaves_at(point), gained, point, spot)

  require after.shade_from_square(column, row, spot)
    == before.shade_from_square(column, row, spot) + extra
  require every x: Int {
    every y: Int {
      x == column and y == row or after.clumps_in(x, y) == before.clumps_in(x, y)
    }
  }

  claim after.shade_over(spot) == before.shade_over(spot) + extra

  far_squares_cast_nothing(before.leaves_at(point), gained, point, spot)
}
