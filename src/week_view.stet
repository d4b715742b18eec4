// Draws what a week adds to the screen: the day and the takings so far, and the ledger at its end.
import extra/tui { Frame }
import ./progress { Progress }
import ./rating { rating_for }
import ./stage { Area, Ink }
import ./week { Day, Week }
import ./wording { money }

const status_row = 2
const ledger = Area { left: 18, top: 4, width: 44, height: 15 }

pub fn draw_status(edit frame: Frame, progress: Progress) {
  if progress.is_behind() {
    stage.put_centered(edit frame, status_row, " Not saved ", Ink.red.block())
  }

  day = progress.today else return
  frame.put(2, status_row, "{day.called} of week {progress.week.number}", Ink.muted.style())
  so_far = "Week so far {money(progress.week.takings())}"
  frame.put(stage.columns - 3 - so_far.size, status_row, so_far, Ink.muted.style())
}

pub fn draw_ledger(edit frame: Frame, week: Week) {
  stage.put_centered(edit frame, 1, " THE END OF WEEK {week.number} ", Ink.gold.block())
  ledger.outline(edit frame, :gold, "The ledger")
  for at, shift in week.shifts {
    ledger.put_entry(edit frame, 2 + at, Day.all[at].called, money(shift.takings))
    stars = rating_for(shift.takings).stars
    frame.put(ledger.left + 20, ledger.top + 2 + at, stars, Ink.gold.bold())
  }

  ledger.put_divider(edit frame, 9)
  ledger.put_entry(edit frame, 10, "Total", money(week.takings()), :gold)
  if week.earlier_best is some(best) {
    ledger.put_entry(edit frame, 12, "Earlier best", money(best))
  }
}
