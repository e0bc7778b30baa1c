// The text of a save of version 1.

part proofs/save_text

import codec
import crc
import time { Date, date_text, parsed_date }
import ../bulb { Bulb, BulbId, Flower, Stage }

pub spec fn save_of(today: Date, bulbs: [Bulb]) -> [u8] {
  body = body_of(today, bulbs)
  body + last_line_after(body) + "\n"
}

// The bytes are the save cut short, added to at its end, or changed in one place.
pub spec fn is_damaged_copy(bytes: [u8], save: [u8]) -> Bool {
  bytes != save
    and (bytes.is_prefix_of(save)
      or save.is_prefix_of(bytes)
      or bytes.size == save.size
        and any at in 0..save.size { bytes == save.with_item_at(at, bytes[at]) })
}

spec fn last_line_after(body: [u8]) -> [u8] {
  "end " + codec.hex_of(crc.crc32_of(0, body).be_bytes())
}

// All of its lines but the last.
pub spec fn body_of(today: Date, bulbs: [Bulb]) -> [u8] {
  decreases bulbs.size

  last =
    bulbs.last() else return "tulip garden 1\n" + date_text(today) + "\n" + column_names() + "\n"
  body_of(today, bulbs[..bulbs.size - 1]) + line_of(bulbs.size - 1, last) + "\n"
}

spec fn column_names() -> [u8] {
  "bulb,tag,flowering_weight,cold_needed,warmth_to_bloom,max_offsets,mother,first_daughter,daughter_count,weight,reserves,earnings,x,y,depth,stage,flower,bloom,cold_days,warmth,leaves,leaf_area"
}

pub spec fn line_of(id: BulbId, bulb: Bulb) -> [u8] {
  opaque
  fields_of(id, bulb).join(",")
}

pub spec fn fields_of(id: BulbId, bulb: Bulb) -> [[u8]] {
  [
    signed_decimal(id),
    signed_decimal(bulb.variety.tag),
    signed_decimal(bulb.variety.flowering_weight),
    signed_decimal(bulb.variety.cold_days),
    signed_decimal(bulb.variety.warmth_to_bloom),
    signed_decimal(bulb.variety.max_offsets),
    optional_number(bulb.mother),
    signed_decimal(bulb.first_daughter),
    signed_decimal(bulb.daughter_count),
    signed_decimal(bulb.weight),
    signed_decimal(bulb.reserves),
    signed_decimal(bulb.earnings),
    optional_number(bulb.spot?.x),
    optional_number(bulb.spot?.y),
    optional_number(bulb.spot?.depth),
    stage_name(bulb.stage),
    flower_name(bulb.flower),
    optional_date(bulb.bloom),
    signed_decimal(bulb.cold_days),
    signed_decimal(bulb.warmth),
    signed_decimal(bulb.leaves),
    signed_decimal(bulb.leaf_area),
  ]
}

pub spec fn optional_number(value: Int?) -> [u8] {
  if value is some(number) { signed_decimal(number) } else { "" }
}

spec fn optional_date(value: Date?) -> [u8] {
  if value is some(date) { date_text(date) } else { "" }
}

// These are spelled out, so that renaming a case can't change the saves unnoticed.
spec fn stage_name(stage: Stage) -> [u8] {
  match stage {
    :resting => "resting"
    :waiting => "waiting"
    :in_leaf => "in_leaf"
    :spent => "spent"
    :missed_spring => "missed_spring"
    :too_deep => "too_deep"
  }
}

spec fn flower_name(flower: Flower) -> [u8] {
  match flower {
    :undecided => "undecided"
    :too_small => "too_small"
    :too_little_cold => "too_little_cold"
    :bud => "bud"
    :open => "open"
    :seed_pod => "seed_pod"
    :cut => "cut"
  }
}
