// Why a save splits back into the lines and fields that it was made from.

part of save_text_rules

spec fn is_plain(field: [u8]) -> Bool {
  not field.has(',') and not field.has('\n') and not field.has(' ')
}

proof fn number_is_plain(number: Int, width: Int) {
  claim is_plain(signed_decimal(number)) and is_plain(zero_padded(number, width))
}

proof fn date_is_plain(date: Date) { claim is_plain(date_text(date)) }

proof fn fields_are_plain(id: BulbId, bulb: Bulb) {
  claim every field in fields_of(id, bulb) { is_plain(field) }

  prove every number: Int { is_plain(signed_decimal(number)) } by { number_is_plain(number, 0) }

  if bulb.bloom is some(date) { date_is_plain(date) }
}

proof fn plain_fields_split(fields: [[u8]]) {
  require not fields.is_empty(), every field in fields { is_plain(field) }
  decreases fields.size
  claim fields.join(",").parts(',') == fields
  claim not fields.join(",").has('\n') and not fields.join(",").has(' ')

  if fields.size > 1 { plain_fields_split(fields[..fields.size - 1]) }
}

pub proof fn line_splits(id: BulbId, bulb: Bulb) {
  claim line_of(id, bulb).parts(',') == fields_of(id, bulb)
  claim not line_of(id, bulb).has('\n') and not line_of(id, bulb).starts_with("end ")

  fields_are_plain(id, bulb)
  plain_fields_split(fields_of(id, bulb))
  prove if line_of(id, bulb).starts_with("end ") { line_of(id, bulb)[3] == ' ' }
}

// The fields spell the bulb's values.
pub spec fn show(fields: [[u8]], bulb: Bulb) -> Bool {
  fields.size == 22
    and parsed_int(fields[1]) == bulb.variety.tag
    and parsed_int(fields[2]) == bulb.variety.flowering_weight
    and parsed_int(fields[3]) == bulb.variety.cold_days
    and parsed_int(fields[4]) == bulb.variety.warmth_to_bloom
    and parsed_int(fields[5]) == bulb.variety.max_offsets
    and parsed_int(fields[6]) == bulb.mother
    and parsed_int(fields[7]) == bulb.first_daughter
    and parsed_int(fields[8]) == bulb.daughter_count
    and parsed_int(fields[9]) == bulb.weight
    and parsed_int(fields[10]) == bulb.reserves
    and parsed_int(fields[11]) == bulb.earnings
    and parsed_int(fields[12]) == bulb.spot?.x
    and parsed_int(fields[13]) == bulb.spot?.y
    and parsed_int(fields[14]) == bulb.spot?.depth
    and fields[15] == stage_name(bulb.stage)
    and fields[16] == flower_name(bulb.flower)
    and parsed_date(fields[17]) == bulb.bloom
    and parsed_int(fields[18]) == bulb.cold_days
    and parsed_int(fields[19]) == bulb.warmth
    and parsed_int(fields[20]) == bulb.leaves
    and parsed_int(fields[21]) == bulb.leaf_area
}

pub proof fn line_shows_its_bulb(id: BulbId, bulb: Bulb) {
  claim show(line_of(id, bulb).parts(','), bulb)

  line_splits(id, bulb)

  if bulb.bloom is some(date) { time.date_text_round_trip(date, "") }
}

pub spec fn begin_with(lines: [[u8]], today: Date, bulbs: [Bulb]) -> Bool {
  lines.size >= bulbs.size + 4
    and lines[0] == "tulip garden 1"
    and lines[1] == date_text(today)
    and every id, bulb in bulbs { lines[id + 3] == line_of(id, bulb) }
}

proof fn body_splits(today: Date, bulbs: [Bulb], rest: [u8]) {
  spec lines = (body_of(today, bulbs) + rest).parts('\n')

  decreases bulbs.size

  claim begin_with(lines, today, bulbs) and lines[bulbs.size + 3..] == rest.parts('\n')

  if bulbs.last() is some(last) {
    spec line = line_of(bulbs.size - 1, last)
    line_splits(bulbs.size - 1, last)
    body_splits(today, bulbs[..bulbs.size - 1], line + "\n" + rest)
    parts_join(line, '\n', rest)
    prove body_of(today, bulbs) + rest
      == body_of(today, bulbs[..bulbs.size - 1]) + (line + "\n" + rest)
  } else {
    date_is_plain(today)
    parts_join(column_names(), '\n', rest)
    parts_join(date_text(today), '\n', column_names() + "\n" + rest)
    parts_join("tulip garden 1", '\n', date_text(today) + "\n" + (column_names() + "\n" + rest))
  }
}

pub spec fn are_lines_of(lines: [[u8]], today: Date, bulbs: [Bulb]) -> Bool {
  begin_with(lines, today, bulbs)
    and lines.size == bulbs.size + 5
    and lines[bulbs.size + 3].starts_with("end ")
}

pub proof fn save_splits(today: Date, bulbs: [Bulb]) {
  claim are_lines_of(save_of(today, bulbs).parts('\n'), today, bulbs)

  spec body = body_of(today, bulbs)
  spec last = last_line_after(body)
  codec.hex_digits_match_bytes(crc.crc32_of(0, body).be_bytes())
  parts_join(last, '\n', "")
  body_splits(today, bulbs, last + "\n")
}

// Only a save's last line begins with "end ", so none goes on from where another stops.
proof fn no_save_extends_another(today: Date, bulbs: [Bulb], other_day: Date, others: [Bulb]) {
  spec save = save_of(today, bulbs)
  spec other = save_of(other_day, others)
  claim if save.is_prefix_of(other) { save == other }

  if save.is_prefix_of(other) {
    spec more = other[save.size..]
    spec body = body_of(today, bulbs)
    spec last = last_line_after(body)
    prove other == body + (last + "\n" + more)
    codec.hex_digits_match_bytes(crc.crc32_of(0, body).be_bytes())
    parts_join(last, '\n', more)
    body_splits(today, bulbs, last + "\n" + more)
    save_splits(other_day, others)
    if bulbs.size < others.size { line_splits(bulbs.size, others[bulbs.size]) }
    if not more.is_empty() { prove more == more[..more.size - 1] + ['\n'] + "" }
  }
}

proof fn last_line_tells_the_checksum(body: [u8], other: [u8]) {
  claim last_line_after(body).size == 12 and last_line_after(other).size == 12
  claim if last_line_after(body) == last_line_after(other) {
    crc.crc32_of(0, body) == crc.crc32_of(0, other)
  }

  codec.hex_round_trip(crc.crc32_of(0, body).be_bytes())
}

proof fn checksum_shows_a_change(body: [u8], other_body: [u8], at: Int) {
  spec save = body + last_line_after(body) + "\n"
  spec other = other_body + last_line_after(other_body) + "\n"

  require save.size == other.size, 0 <= at < save.size

  claim if other == save.with_item_at(at, other[at]) { other == save }

  last_line_tells_the_checksum(body, other_body)
  if other == save.with_item_at(at, other[at]) {
    if at < body.size {
      // The changed byte is in the body.
      prove other_body == body.with_item_at(at, other[at])

      // The two have the same last line, but no change of one byte keeps a CRC-32.
      crc.crc32_shows_change(0, body, at, other[at])
    }
  }
}

pub proof fn no_save_is_a_damaged_copy(
  today: Date,
  bulbs: [Bulb],
  other_day: Date,
  others: [Bulb],
) {
  spec save = save_of(today, bulbs)
  spec other = save_of(other_day, others)
  claim not is_damaged_copy(other, save)

  // It isn't the save with more at its end.
  no_save_extends_another(today, bulbs, other_day, others)

  // It isn't the save cut short.
  no_save_extends_another(other_day, others, today, bulbs)
  if save.size == other.size {
    prove every at in 0..save.size {
      if other == save.with_item_at(at, other[at]) { other == save }
    } by {
      checksum_shows_a_change(body_of(today, bulbs), body_of(other_day, others), at)
    }
  }
}
