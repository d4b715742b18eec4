// How amounts and times are written on the screen.
import ./ticks { ticks_per_second }

const opening_hour = 8

pub fn money(cents: Int) -> Text {
  sign = if cents < 0 { "-" } else { "" }
  "{sign}${cents.abs() / 100}.{(cents.abs() % 100).zero_pad(2)}"
}

expect money(0) == "$0.00" and money(2805) == "$28.05" and money(-80) == "-$0.80"

// Rounds up to a tenth, so that 0.0s means none at all.
pub fn seconds(ticks: Size) -> Text {
  tenths = (ticks * 10).ceil_div(ticks_per_second)
  "{tenths / 10}.{tenths % 10}s"
}

expect seconds(0) == "0.0s" and seconds(1) == "0.1s" and seconds(500) == "12.5s"

pub fn time_of_night(minute: Int) -> Text {
  "{opening_hour + minute / 60}:{(minute % 60).zero_pad(2)}"
}

expect time_of_night(5) == "8:05" and time_of_night(240) == "12:00"
