// Family trees, read from the bulbs' records.

import ./bulb { Bulb, BulbId }

pub data Relative {
  bulb: BulbId,
  // 0 for the bulb that the tree begins with, 1 for its daughters, and so on.
  generation: Int,
}

// This keeps its own stack, since a line can be thousands of years long and C's stack may be small.
pub fn tree(bulbs: [Bulb], root: BulbId) -> List<Relative> {
  var relatives = List<Relative>()
  var pending: List<Relative> = [Relative { bulb: root, generation: 0 }]
  while pending.pop() is some(relative) {
    relatives.push(relative)
    mother = bulbs[relative.bulb]
    for id in reverse mother.first_daughter..mother.first_daughter + mother.daughter_count {
      pending.push(Relative { bulb: id, generation: relative.generation + 1 })
    }
  }

  relatives
}
