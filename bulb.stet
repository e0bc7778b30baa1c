// The life of one bulb, which lasts about a year.

import ./spot { Spot }
import ./variety { Milligrams, Variety }

// Bulbs are numbered from 0, in the order that they were bought or formed.
pub type BulbId = Int

// All that's known about one bulb.
pub data Bulb {
  variety: Variety,
  // What it weighed when it was bought or formed.
  weight: Milligrams,
  // The part of that weight that it hasn't spent yet.
  reserves: Milligrams,
  // Where it's planted, or none if it's in the shed.
  spot: Spot? = none,
}

pub fn Bulb.bought(variety: Variety, weight: Milligrams) -> Bulb {
  Bulb { variety, weight, reserves: weight }
}

pub fn Bulb.is_in_shed(self) -> Bool { @spot is none }
