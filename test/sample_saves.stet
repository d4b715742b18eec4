// Saves that are written out by hand, and not by the game. This isn't a .tests file, so that the
// script run.stet can import it as the tests in src/ do.

// The records in order, with A on the turntable.
const slots =
  `["B","C","D","E","F","G","H","I","J","K","L","M","N","O","P","Q","R",null,null,null,null,null]`

const rack_fields = `"turntable":"A","gripper":null,"slots":` + slots

// Week 42 after this many days of -$22.80. Like a save from before racks were kept, it has no
// kept_rack.
pub fn week_42(days: Size, earlier_best: Str = "null") -> Text {
  day = `{"takings":-2280,` + rack_fields + "}"
  all_days = List.filled(days, day).join(",")
  `{"week":42,"earlier_best":` + earlier_best + `,"days":[` + all_days + "]}"
}

pub fn finished_week() -> Text { week_42(7) }

pub fn week_49_with_kept_rack() -> Text {
  `{"week":49,"earlier_best":100,"kept_rack":{` + rack_fields + `},"days":[]}`
}

// A week with no finished days, and no kept_rack.
pub fn unplayed_week(number: Int, earlier_best: Str = "null") -> Text {
  `{"week":` + "{number}" + `,"earlier_best":` + earlier_best + `,"days":[]}`
}
