// Saves of version 1. They have to load in every later release, so never change them.

import crc

const columns = "bulb,tag,flowering_weight,cold_needed,warmth_to_bloom,max_offsets,mother,first_daughter,daughter_count,weight,reserves,earnings,x,y,depth,stage,flower,bloom,cold_days,warmth,leaves,leaf_area"

pub const empty_save = """
  tulip garden 1
  2027-10-15
  {columns}
  end 51c1ec2c

  """

// `one_bulb_garden` after its season.
pub const summer_save = """
  tulip garden 1
  2028-07-01
  {columns}
  0,1,15000,98,300,2,,1,3,35000,7459,42830,-20,30,15,spent,seed_pod,2028-03-28,140,10530,4,29834
  1,1,15000,98,300,2,0,0,0,32186,31033,0,-20,30,15,resting,undecided,,0,0,0,0
  2,1,15000,98,300,2,0,0,0,10057,9718,0,-20,30,15,resting,undecided,,0,0,0,0
  3,1,15000,98,300,2,0,0,0,8046,7781,0,-20,30,15,resting,undecided,,0,0,0,0
  end 5f841cfb

  """

// The same garden after 97 days, with its bulb lifted.
pub const winter_save = """
  tulip garden 1
  2028-01-20
  {columns}
  0,1,15000,98,300,2,,0,0,35000,31811,0,,,,waiting,undecided,,97,0,0,0
  end 73ba5758

  """

// Replaces some text in a save wherever it appears, and works out the checksum again.
pub fn edited(save: Str, before: Str, after: Str) -> Text {
  expect save.contains(before)
  body = save[..save.size - "end 00000000\n".size].replace(before, after)
  "{body}end {Int(crc.crc32(0, body)).hex(8)}\n"
}
