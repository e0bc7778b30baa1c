// The shade that neighboring plants cast on each other, which is what makes crowding costly.

part proofs/canopy

import ./spot { Spot }
import ./rules/light_rules

// Plants that are this many centimeters apart don't shade each other.
const reach = 12

// The leaves of all the plants that share a point.
type Clump { x: Int, y: Int, leaf_area: Size }

// One day's leaves, filed in squares as wide as a plant's reach. A square has only so many points,
// so finding a plant's shade takes a bounded time however large or crowded the garden is.
pub type Canopy { squares: Map<(Int, Int), List<Clump>> = Map() }

pub fn Canopy.new() -> Canopy {
  claim every spot: Spot { result.leaves_at(spot) == 0 }
  claim every spot: Spot { result.shade_over(spot) == 0 }

  Canopy {}
}

pub fn Canopy.add(edit self, spot: Spot, leaf_area: Size) {
  spec had = (old self).leaves_at(spot)

  claim every other: Spot {
    is_same_point = other.x == spot.x and other.y == spot.y
    @leaves_at(other) == (old self).leaves_at(other) + if is_same_point { leaf_area } else { 0 }
  }

  claim every other: Spot {
    @shade_over(other)
      == (old self).shade_over(other) + light_rules.extra_shade(had, leaf_area, spot, other)
  } by {
    one_square_changes(old self, self, spot, leaf_area, other)
  }

  edit clumps = @squares.get_or_insert(square_of(spot), [])
  if edit clumps.first_where(other => other.x == spot.x and other.y == spot.y) is some(clump) {
    clump.leaf_area += leaf_area
  } else {
    clumps.push(Clump { x: spot.x, y: spot.y, leaf_area })
  }
}

// Returns the area of the leaves over a spot, where those of a farther plant count for less.
pub fn Canopy.shade_at(self, spot: Spot) -> Size {
  claim result == @shade_over(spot)

  (column, row) = square_of(spot)
  var shade: Size = 0
  for x in column - 1..column + 2 {
    invariant shade == range_list(column - 1, x).sum(done => @shade_from_column(done, spot))

    spec before = shade
    for y in row - 1..row + 2 {
      invariant shade
        == before + range_list(row - 1, y).sum(done => @shade_from_square(x, done, spot))

      clumps = @squares.get((x, y)) else continue
      for clump in clumps { shade += clump.shade_on(spot) }
    }
  }

  shade
}

fn Clump.shade_on(self, spot: Spot) -> Size {
  claim result == light_rules.shade_cast(@leaf_area, @x - spot.x, @y - spot.y)

  (dx, dy) = (@x - spot.x, @y - spot.y)
  overlap = reach * reach - dx * dx - dy * dy
  if overlap <= 0 { 0 } else { @leaf_area * overlap / (reach * reach) }
}

fn square_of(spot: Spot) -> (Int, Int) { (spot.x.floor_div(reach), spot.y.floor_div(reach)) }

// What the squares hold, for the claims. `canopy_of` claims that it's what the bulbs' records say.

spec fn Canopy.clumps_in(self, column: Int, row: Int) -> [Clump] {
  @squares.get((column, row)) else []
}

pub spec fn Canopy.leaves_at(self, spot: Spot) -> Int {
  clumps = @clumps_in(spot.x.floor_div(reach), spot.y.floor_div(reach))
  clumps.first_where(clump => clump.x == spot.x and clump.y == spot.y)?.leaf_area else 0
}

pub spec fn Canopy.shade_over(self, spot: Spot) -> Int {
  column = spot.x.floor_div(reach)
  @shade_from_column(column - 1, spot)
    + @shade_from_column(column, spot)
    + @shade_from_column(column + 1, spot)
}

spec fn Canopy.shade_from_column(self, column: Int, spot: Spot) -> Int {
  row = spot.y.floor_div(reach)
  @shade_from_square(column, row - 1, spot)
    + @shade_from_square(column, row, spot)
    + @shade_from_square(column, row + 1, spot)
}

spec fn Canopy.shade_from_square(self, column: Int, row: Int, spot: Spot) -> Int {
  @clumps_in(column, row)
    .sum(clump => light_rules.shade_cast(clump.leaf_area, clump.x - spot.x, clump.y - spot.y))
}
