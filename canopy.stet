// The shade that neighboring plants cast on each other, which is what makes crowding costly.

import ./spot { Spot }

// Plants that are this many centimeters apart don't shade each other.
const reach = 12

// The leaves of all the plants that share a point.
type Clump { x: Int, y: Int, leaf_area: Size }

// One day's leaves, filed in squares as wide as a plant's reach. A square has only so many points,
// so finding a plant's shade takes a bounded time however large or crowded the garden is.
pub type Canopy { squares: Map<(Int, Int), List<Clump>> = Map() }

pub fn Canopy.new() -> Canopy { Canopy {} }

pub fn Canopy.add(edit self, spot: Spot, leaf_area: Size) {
  edit clumps = @squares.get_or_insert(square_of(spot), [])
  if edit clumps.first_where(other => other.x == spot.x and other.y == spot.y) is some(clump) {
    clump.leaf_area += leaf_area
  } else {
    clumps.push(Clump { x: spot.x, y: spot.y, leaf_area })
  }
}

// Returns the area of the leaves over a spot, where those of a farther plant count for less.
pub fn Canopy.shade_at(self, spot: Spot) -> Size {
  (column, row) = square_of(spot)
  var shade: Size = 0
  for x in column - 1..=column + 1 {
    for y in row - 1..=row + 1 {
      clumps = @squares.get((x, y)) else continue
      for clump in clumps { shade += clump.shade_on(spot) }
    }
  }

  shade
}

fn Clump.shade_on(self, spot: Spot) -> Size {
  (dx, dy) = (@x - spot.x, @y - spot.y)
  overlap = reach * reach - dx * dx - dy * dy
  if overlap <= 0 { 0 } else { @leaf_area * overlap / (reach * reach) }
}

fn square_of(spot: Spot) -> (Int, Int) { (spot.x.floor_div(reach), spot.y.floor_div(reach)) }
