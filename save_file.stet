// The text that a garden is saved as. Saves of version 1 have to load in every later release, so
// nothing about their form may change. That includes the names of the stages and the flowers.

import codec
import crc
import time { Date }
import ./bulb { Bulb, BulbId }

const first_line = "tulip garden 1"
const columns = "bulb,tag,flowering_weight,cold_needed,warmth_to_bloom,max_offsets,mother,first_daughter,daughter_count,weight,reserves,earnings,x,y,depth,stage,flower,bloom,cold_days,warmth,leaves,leaf_area"

pub fn write(today: Date, bulbs: [Bulb]) -> Text {
  var text = "{first_line}\n{today}\n{columns}\n"
  for id, bulb in bulbs { text.add("{line_of(id, bulb)}\n") }
  checksum = codec.hex(crc.crc32(0, text).be_bytes())
  text.add("end {checksum}\n")
  text
}

fn line_of(id: BulbId, bulb: Bulb) -> Text {
  fields: List<Text> = [
    "{id}",
    "{bulb.variety.tag}",
    "{bulb.variety.flowering_weight}",
    "{bulb.variety.cold_days}",
    "{bulb.variety.warmth_to_bloom}",
    "{bulb.variety.max_offsets}",
    number_or_empty(bulb.mother),
    "{bulb.first_daughter}",
    "{bulb.daughter_count}",
    "{bulb.weight}",
    "{bulb.reserves}",
    "{bulb.earnings}",
    number_or_empty(bulb.spot?.x),
    number_or_empty(bulb.spot?.y),
    number_or_empty(bulb.spot?.depth),
    bulb.stage.name,
    bulb.flower.name,
    if bulb.bloom is some(date) { "{date}" } else { "" },
    "{bulb.cold_days}",
    "{bulb.warmth}",
    "{bulb.leaves}",
    "{bulb.leaf_area}",
  ]

  fields.join(",")
}

fn number_or_empty(value: Int?) -> Text {
  if value is some(number) { "{number}" } else { "" }
}
