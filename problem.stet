// Why a call was refused. A call that's refused changes nothing.
//
// Numbers from the gardener are plain Ints, which each call tests for itself. A ranged type would
// stop the call instead, and in C that costs her the whole garden.
//
// C knows each problem by its position, so add new ones at the end.
pub table Problem   | message: Str {
  bad_variety       | "a trait of the variety is out of range"
  bad_weight        | "a bulb has to weigh from 1 mg to 1 kg"
  bad_spot          | "a spot has to be 1 to 100 cm deep, and within 100 km"
  bad_area          | "an area's minimum is more than its maximum"
  bad_weather       | "a temperature or the sunshine is out of range"
  calendar_ended    | "the calendar ends with the year 9999"
  unknown_bulb      | "no bulb has that number"
  not_in_shed       | "that bulb isn't in the shed"
  no_flower         | "that bulb has no bud, flower or seed pod to cut"
  no_such_leaves    | "that bulb doesn't have that number of green leaves to cut"
  bad_date          | "there's no such day in the years 0 to 9999"
  not_a_save        | "that isn't a saved tulip garden"
  newer_save        | "that garden was saved by a newer version of the library"
  damaged_save      | "that save is damaged or incomplete"
  impossible_garden | "no garden could have the records in that save"
  bad_cold          | "a cooled bulb has to have had from 1 to 365 cold days"
}

// Returns a message for the gardener. It's never freed, and has no zero byte after it.
export fn Problem.describe(self) -> Str { @message }
