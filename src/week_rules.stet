// The rules of a week, as comparisons of the app before and after one pass of view.show, which
// claims them. Those that no key affects are claims in week.stet and week_file.stet.
import extra/term_ui as ui
import ./app { App }
import ./key_rules { has_night, has_room, is_behind, pressed_enter, pressed_quit, pressed_yes }
import ./night { Night }
import ./week { Day, Shift, Week }
import ./week_file

pub spec fn are_kept(before: App, after: App) -> Bool {
  days_are_right(before, after)
    and ledger_is_right(before, after)
    and saving_is_right(before, after)
}

// From day to day

spec fn days_are_right(before: App, after: App) -> Bool {
  keeps_week(before, after)
    and opens_from_week(before, after)
    and if moves_on(before) {
      brings_up_next_day(after) and carries_rack(before, after) and begins_week(before, after)
    } else {
      after.today() == before.today()
    }
}

// A week changes only as a night closes or the ledger is left.
spec fn keeps_week(before: App, after: App) -> Bool {
  match (before.progress, after.progress) {
    (some(was), some(now)) => if closes(before, after) {
      now.today == was.today
        and was.today is some(day)
        and enters(was.week, day, after.game.night, now.week)
    } else if leaves_ledger(before, after) {
      now.week == was.week.next()
    } else {
      now.week == was.week and (now.unsaved == was.unsaved or week_file.save returned _)
    }
    (none, none) => true
    else => false
  }
}

// The night takes that day's place in the week, and the days before it stay as they were.
spec fn enters(before: Week, day: Day, night: Night, after: Week) -> Bool {
  after == Week { ..before, shifts: after.shifts }
    and Int(day) <= before.shifts.size <= Int(day) + 1
    and after.shifts
      == before.shifts[..Int(day)] + [Shift { takings: night.takings(), rack: night.jukebox.rack }]
}

// Each night opens from what the week holds, so a replay opens as its day did.
spec fn opens_from_week(before: App, after: App) -> Bool {
  is_new_night = not has_night(before) and after.game.night != before.game.night
  if is_new_night and after.progress is some(now) { now.opens_with(after.game) }
}

// Enter brings up just what a start from the week's file would.
spec fn brings_up_next_day(after: App) -> Bool {
  if after.progress is some(now) {
    now.today == Day.all.get(now.week.shifts.size) and now.opens_with(after.game)
  }
}

// The day after a tally has the rack as it was left.
spec fn carries_rack(before: App, after: App) -> Bool {
  if before.screen == :tally and after.today() is not none {
    after.game.night.jukebox.rack == before.game.night.jukebox.rack
  }
}

// Enter on the ledger opens Monday with Sunday's rack, and with none of last week's takings.
spec fn begins_week(before: App, after: App) -> Bool {
  if before.progress is some(was) and was.today is none {
    after.game.night.jukebox.rack == was.week.shifts[6].rack
      and after.progress is some(now)
      and now.today == :monday
      and now.week.takings() == 0
  }
}

// The ledger

// The ledger can't be left until it has shown for a second of the timer's beats, with no break.
spec fn ledger_is_right(before: App, after: App) -> Bool {
  is_showing = after.screen == :ledger and not after.is_asking and has_room()
  shown_for = if is_showing { before.ledger_ticks + Int(ui.every returned true) } else { 0 }
  after.ledger_ticks == shown_for and if leaves_ledger(before, after) { before.ledger_ticks >= 40 }
}

// Saving

spec fn saving_is_right(before: App, after: App) -> Bool {
  saves_when_due(before, after) and saves_week_as_it_stands(after) and knows_if_saved(after)
}

// Each change to a week is saved. The only other saves are those that try again, at a q that asks
// or quits or a y that quits.
spec fn saves_when_due(before: App, after: App) -> Bool {
  has_changed =
    after.progress is not none and (closes(before, after) or leaves_ledger(before, after))
  (week_file.save called)
    == (has_changed or is_behind(before) and (pressed_quit() or pressed_yes()))
}

spec fn saves_week_as_it_stands(after: App) -> Bool {
  every week_file.save(_, saved) returned _ { saved == after.progress?.week }
}

// The week counts as saved exactly if the latest try didn't fail.
spec fn knows_if_saved(after: App) -> Bool {
  if week_file.save called {
    after.progress is some(now) and now.unsaved.is_empty() == week_file.save returned _
  }
}

// Terms

spec fn closes(before: App, after: App) -> Bool {
  not before.game.night.is_closed() and after.game.night.is_closed()
}

spec fn leaves_ledger(before: App, after: App) -> Bool {
  before.screen == :ledger and after.screen != :ledger
}

// Enter was pressed on a tally or the ledger.
spec fn moves_on(before: App) -> Bool {
  before.screen is :tally | :ledger and not before.is_asking and pressed_enter()
}
