// Bytes that aren't a save, are of a newer version, or are damaged.

import ../save_file { read }
import ./helpers { edited, with_checksum }
import ./version_1_saves { empty_save, summer_save, winter_save }

test "bytes without a save's first line aren't a save" {
  expect read(each("", "hello\n", "tulip garden 1", "tulip garden 2")) fails :not_a_save
  version = each("0", "", "-1", "+1", "01", "02", " 1", "1 ", "1.0", "1\r", "2x")
  expect read(edited(empty_save, "garden 1", "garden {version}")) fails :not_a_save
}

test "a later version is newer, whatever follows its first line" {
  line = "tulip garden {each("2", "10", "18446744073709551617")}\n"
  expect read(empty_save.replace("tulip garden 1\n", line)) fails :newer_save
  expect read(edited(empty_save, "tulip garden 1\n", line)) fails :newer_save
  expect read(line) fails :newer_save
}

test "a save whose checksum is missing, wrong or not at the end is damaged" {
  (before, after) = each(
    ("end 5f841cfb\n", ""),
    ("5f841cfb\n", "5f841cfb"),
    ("5f841cfb\n", "5f841cfb\n\n"),
    ("5f841cfb", "5F841CFB"),
    ("32186", "32187"),
  )

  expect read(summer_save.replace(before, after)) fails :damaged_save
}

test "a line that isn't in the form is damage, even with a correct checksum" {
  (before, after) = each(
    ("2028-07-01", "2028-02-30"),
    ("2028-07-01", "2028-7-1"),
    ("2028-07-01", "02028-07-01"),
    ("2028-07-01\n", ""),
    ("cold_needed", "cold"),
    ("7781,0,-20,30,15,resting", "7781,0,-20,30,15,sleeping"),
    ("seed_pod", "5"),
    ("8046", "08046"),
    ("8046", "+8046"),
    ("8046", " 8046"),
    ("8046", ""),
    ("7781,0,", "7781,-0,"),
    ("42830", "9223372036854775808"),
    ("42830", "-9223372036854775809"),
    (",,1,3,", ",none,1,3,"),
    ("42830,-20,30,15", "42830,-20,,15"),
    ("2028-03-28", "2028-03-32"),
    (",29834\n", "\n"),
    ("29834\n", "29834,\n"),
    ("29834\n", "29834\r\n"),
    ("29834\n", "29834\n\n"),
    ("29834\n", "29834é\n"),
    ("\n3,1,", "\n4,1,"),
  )

  expect read(edited(summer_save, before, after)) fails :damaged_save
}

test "bulbs that are out of order, repeated or skipped are damage" {
  lines = summer_save.lines()
  (second, third) = ("{lines[5]}\n", "{lines[6]}\n")
  after = each(third + second, second + second, copy third)
  expect read(edited(summer_save, second + third, after)) fails :damaged_save
}

test "a save that's cut short is refused" {
  for size in 0..summer_save.size {
    if size < "tulip garden 1\n".size {
      expect read(summer_save[..size]) fails :not_a_save
    } else {
      expect read(summer_save[..size]) fails :damaged_save
    }
  }
}

test "a save with bytes added at its end is refused" (byte: u8, more: List<u8>) {
  expect read(concat([summer_save, [byte], more])) fails :damaged_save
  expect read(summer_save + summer_save) fails :damaged_save
  expect read(with_checksum(summer_save)) fails :damaged_save
}

test "a save that's changed in any one byte is refused" {
  for at, original in winter_save.bytes {
    var bytes = copy winter_save.bytes
    for byte in 0..256 {
      if byte == original { continue }
      bytes[at] = u8(byte)
      if at >= "tulip garden 1\n".size {
        expect read(bytes) fails :damaged_save
      } else if at == "tulip garden ".size and u8(byte) is '2'..='9' {
        expect read(bytes) fails :newer_save
      } else {
        expect read(bytes) fails :not_a_save
      }
    }
  }
}
