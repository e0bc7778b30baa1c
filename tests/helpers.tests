import time { Date }
import ../spot { Spot }
import ../tulips { Garden }
import ../variety { Variety }

pub const favorite = Variety {
  tag: 7,
  flowering_weight: 15_000,
  cold_days: 98,
  warmth_to_bloom: 300,
  max_offsets: 2,
}

pub fn date(year: Int, month: Int, day: Int) -> Date {
  Date.of(year, month, day) else panic("a test names a real date")
}

pub fn spot_at(x: Int, depth: Int = 15) -> Spot { Spot { x, y: 0, depth } }

pub fn october_garden() -> Garden { Garden.new(date(2027, 10, 15)) }
