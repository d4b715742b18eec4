// Draws what a week adds to the screen: the day and the takings so far, and the ledger at its end.
// It also words what isn't saved.
import extra/tui { Frame }
import ./closing_view { put_entry, stars_for }
import ./progress { Milestone, Progress }
import ./stage { Area, Ink }
import ./week { Day, Week }
import ./wording { money }

const status_row = 2
const ledger = Area { left: 18, top: 4, width: 44, height: 15 }

pub fn draw_status(edit frame: Frame, progress: Progress) {
  if not progress.unsaved.is_empty() {
    stage.put_centered(edit frame, status_row, " Not saved ", Ink.red.block())
  }

  day = progress.today else return
  frame.put(2, status_row, "{day.called} of week {progress.week.number}", Ink.muted.style())
  so_far = "Week so far {money(progress.week.takings())}"
  frame.put(stage.columns - 3 - so_far.size, status_row, so_far, Ink.muted.style())
}

pub fn draw_ledger(edit frame: Frame, week: Week) {
  stage.put_centered(edit frame, 1, " THE END OF WEEK {week.number} ", Ink.gold.block())
  ledger.outline(edit frame, :gold, "The ledger")
  for at, shift in week.shifts {
    put_entry(edit frame, ledger, 2 + at, Day.all[at].called, money(shift.takings))
    frame.put(ledger.left + 20, ledger.top + 2 + at, stars_for(shift.takings), Ink.gold.bold())
  }

  frame.put(ledger.left + 3, ledger.top + 9, "─".repeat(ledger.width - 6), Ink.dark.style())
  put_entry(edit frame, ledger, 10, "Total", money(week.takings()), :gold)
  if week.earlier_best is some(best) {
    put_entry(edit frame, ledger, 12, "Earlier best", money(best))
  }
}

// What quitting now would lose, as in "Monday to Wednesday", or none if it's all saved.
pub fn unsaved_text(progress: Progress) -> Text? {
  match progress.unsaved.map(lost => name_of(lost, progress.week)) {
    [] => none
    [only] => only
    [first, second] => "{first} and {second}"
    [first, .., last] => "{first} to {last}"
  }
}

fn name_of(milestone: Milestone, current: Week) -> Text {
  in_week = if milestone.week == current.number { "" } else { " in week {milestone.week}" }
  match milestone.event {
    :began => "the start of week {milestone.week}"
    :closed(day) => "{day.called}{in_week}"
    :replayed(day) => "{day.called}'s replay{in_week}"
  }
}
