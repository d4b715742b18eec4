// How amounts, times and what isn't saved are written on the screen.
import ./progress { Milestone, Progress }
import ./ticks { ticks_per_second }
import ./week { Week }

const opening_hour = 8

pub fn money(cents: Int) -> Text {
  sign = if cents < 0 { "-" } else { "" }
  "{sign}${cents.abs() / 100}.{(cents.abs() % 100).zero_pad(2)}"
}

expect money(0) == "$0.00" and money(2805) == "$28.05" and money(-80) == "-$0.80"

// Rounds up to a tenth, so that 0.0s means none at all.
pub fn seconds(ticks: Size) -> Text {
  tenths = (ticks * 10).ceil_div(ticks_per_second)
  "{tenths / 10}.{tenths % 10}s"
}

expect seconds(0) == "0.0s" and seconds(1) == "0.1s" and seconds(500) == "12.5s"

pub fn time_of_night(minute: Int) -> Text {
  "{opening_hour + minute / 60}:{(minute % 60).zero_pad(2)}"
}

expect time_of_night(5) == "8:05" and time_of_night(240) == "12:00"

// What quitting now would lose, as in "Monday to Wednesday", or none if it's all saved.
pub fn unsaved_text(progress: Progress) -> Text? {
  match progress.unsaved.map(lost => name_of(lost, progress.week)) {
    [] => none
    [only] => only
    [first, second] => "{first} and {second}"
    [first, .., last] => "{first} to {last}"
  }
}

fn name_of(milestone: Milestone, current: Week) -> Text {
  in_week = if milestone.week == current.number { "" } else { " in week {milestone.week}" }
  match milestone.event {
    :began => "the start of week {milestone.week}"
    :closed(day) => "{day.called}{in_week}"
    :replayed(day) => "{day.called}'s replay{in_week}"
  }
}
