// The text that a garden is saved as. Saves of version 1 have to load in every later release, so
// nothing about their form may change. That includes the names of the stages and the flowers.

import codec
import crc
import time { Date, date_text, parsed_date }
import ./bulb { Bulb, BulbId, Flower, Stage }
import ./problem { Problem }
import ./spot { Spot }
import ./variety { Variety }
import ./rules/save_text_rules

const first_line = "tulip garden 1"
const columns = "bulb,tag,flowering_weight,cold_needed,warmth_to_bloom,max_offsets,mother,first_daughter,daughter_count,weight,reserves,earnings,x,y,depth,stage,flower,bloom,cold_days,warmth,leaves,leaf_area"

pub fn write(today: Date, bulbs: [Bulb]) -> Text {
  claim result == save_text_rules.save_of(today, bulbs)

  var text = "{first_line}\n{today}\n{columns}\n"
  for id, bulb in bulbs {
    invariant text == save_text_rules.body_of(today, bulbs[..id])

    text.add("{line_of(id, bulb)}\n")
  }

  checksum = codec.hex(crc.crc32(0, text).be_bytes())
  text.add("end {checksum}\n")
  text
}

fn line_of(id: BulbId, bulb: Bulb) -> Text {
  claim result == save_text_rules.line_of(id, bulb)

  fields: List<Text> = [
    "{id}",
    "{bulb.variety.tag}",
    "{bulb.variety.flowering_weight}",
    "{bulb.variety.cold_days}",
    "{bulb.variety.warmth_to_bloom}",
    "{bulb.variety.max_offsets}",
    number_or_empty(bulb.mother),
    "{bulb.first_daughter}",
    "{bulb.daughter_count}",
    "{bulb.weight}",
    "{bulb.reserves}",
    "{bulb.earnings}",
    number_or_empty(bulb.spot?.x),
    number_or_empty(bulb.spot?.y),
    number_or_empty(bulb.spot?.depth),
    bulb.stage.name,
    bulb.flower.name,
    if bulb.bloom is some(date) { "{date}" } else { "" },
    "{bulb.cold_days}",
    "{bulb.warmth}",
    "{bulb.leaves}",
    "{bulb.leaf_area}",
  ]

  prove fields == save_text_rules.fields_of(id, bulb)
  fields.join(",")
}

fn number_or_empty(value: Int?) -> Text {
  claim result == save_text_rules.optional_number(value)

  if value is some(number) { "{number}" } else { "" }
}

// Returns the date and the records in a save, whether or not any garden could have them.
pub fn read(bytes: [u8]) -> (Date, List<Bulb>) fails Problem {
  claim if succeeds { bytes == save_text_rules.save_of(result.0, result.1) }
  claim every today: Date {
    every bulbs: List<Bulb> {
      if bytes == save_text_rules.save_of(today, bulbs) { succeeds and result == (today, bulbs) }
    }
  }

  prove every today: Date {
    every bulbs: List<Bulb> {
      if bytes == save_text_rules.save_of(today, bulbs) {
        save_text_rules.are_lines_of(bytes.parts('\n'), today, bulbs)
      }
    }
  } by {
    save_text_rules.save_splits(today, bulbs)
  }

  check_version(bytes)
  (today, bulbs) = parse(bytes) else fail :damaged_save

  // A save has only one spelling. So writing it again checks all that `parse` passes over, such as
  // the columns' names, the bulbs' numbers, leading zeros, the checksum and anything after it.
  if write(today, bulbs).bytes != bytes { fail :damaged_save }
  (today, bulbs)
}

// The version isn't read as an Int, since one that's too large for that is still newer.
fn check_version(bytes: [u8]) fails Problem {
  claim never panics
  claim if bytes.parts('\n').size > 1 and bytes.parts('\n')[0] == "tulip garden 1" { succeeds }

  (line, rest) = bytes.cut('\n')
  version = line.strip_prefix("tulip garden ") else fail :not_a_save
  is_number = version.first() is some('1'..='9') and version.all(byte => byte.is_digit())
  if rest is none or not is_number { fail :not_a_save }
  if version != "1" { fail :newer_save }
}

fn parse(bytes: [u8]) -> (Date, List<Bulb>)? {
  spec all = bytes.parts('\n')
  claim every date: Date {
    every saved: List<Bulb> {
      if save_text_rules.are_lines_of(all, date, saved) { result == (date, saved) }
    }
  }

  var lines = bytes.split('\n'), bulbs = List<Bulb>()
  _first_line = try lines.next()
  prove every date: Date { parsed_date(date_text(date)) == date } by {
    time.date_text_round_trip(date, "")
  }

  today = try Date.parse(try lines.next())
  _columns = try lines.next()
  while lines.next() is some(line) {
    invariant lines.remaining() == all[bulbs.size + 3..]
    invariant every saved: List<Bulb> {
      if save_text_rules.are_lines_of(all, today, saved) { bulbs.is_prefix_of(saved) }
    }

    prove every bulb: Bulb {
      if line == save_text_rules.line_of(bulbs.size, bulb) {
        save_text_rules.show(line.parts(','), bulb) and not line.starts_with("end ")
      }
    } by {
      save_text_rules.line_splits(bulbs.size, bulb)
      save_text_rules.line_shows_its_bulb(bulbs.size, bulb)
    }

    if line.starts_with("end ") { break }
    bulbs.push(try parse_bulb(line))
  }

  (today, bulbs)
}

fn parse_bulb(line: [u8]) -> Bulb? {
  claim never panics
  claim every bulb: Bulb {
    if save_text_rules.show(line.parts(','), bulb) { result == bulb }
  }

  // They're counted first, since a list of a huge line's fields could use up the memory.
  if line.split(',').count() != 22 { return none }
  fields = line.split(',').list()
  Bulb {
    variety: Variety {
      tag: try fields[1].to_int(),
      flowering_weight: try fields[2].to_int(),
      cold_days: try fields[3].to_int(),
      warmth_to_bloom: try fields[4].to_int(),
      max_offsets: try fields[5].to_int(),
    },
    mother: fields[6].to_int(),
    first_daughter: try fields[7].to_int(),
    daughter_count: try fields[8].to_int(),
    weight: try fields[9].to_int(),
    reserves: try fields[10].to_int(),
    earnings: try fields[11].to_int(),
    spot: parse_spot(fields[12], fields[13], fields[14]),
    stage: try Stage.from_name(try fields[15].utf8()),
    flower: try Flower.from_name(try fields[16].utf8()),
    bloom: Date.parse(fields[17]),
    cold_days: try fields[18].to_int(),
    warmth: try fields[19].to_int(),
    leaves: try fields[20].to_int(),
    leaf_area: try fields[21].to_int(),
  }
}

fn parse_spot(x: [u8], y: [u8], depth: [u8]) -> Spot? {
  Spot { x: try x.to_int(), y: try y.to_int(), depth: try depth.to_int() }
}
