// One pass of the game: it takes a key or a beat of the timer, and then draws the screen.
import extra/term_ui as ui
import extra/tui { Key }
import ./app { App }
import ./app_view
import ./keys { works_gripper, works_motor }
import ./night { Night }
import ./rules
import ./stage
import ./week { Day, Shift, Week }
import ./week_file

// This runs again after every key or timer, so a change that mustn't be repeated needs a handler.
pub fn show(edit app: App) {
  spec was = old app.game.night
  spec has_night = not was.is_closed() and not (old app).is_on_ledger()
  claim if has_night { rules.are_kept(was, app.game.night) }

  // A pause or the question leaves the night and the crowd's luck exactly as they were, from the
  // key that stops play to the key that carries on.
  claim if has_night
      and ((old app).phase() != :playing or app.phase() != :playing and not is_left_alone(app)) {
    identical(app.game, old app.game)
  }

  // A pause or the question lasts until the player ends it, and Space, Enter or p always does.
  claim if (old app).phase() != :playing and app.phase() == :playing {
    any ui.is_pressed(key) returned true { carries_on(key) }
  }

  claim if has_night and (old app).phase() != :playing and not (old app).is_warning() {
    (app.phase() == :playing) == any ui.is_pressed(key) returned true { carries_on(key) }
  }

  // During play, p or Esc always pauses, and so do 30 seconds alone. Nothing else does.
  claim if has_night and (old app).phase() == :playing {
    (app.phase() == :paused)
      == (is_left_alone(app)
        or any ui.is_pressed(key) returned true { key is :escape | :char('p' | 'P') })
  }

  // In play or in a pause, q always asks if there's room to, and nothing else does.
  claim if has_night
      and (old app).phase() is :playing | :paused
      and not is_too_small returned true {
    (app.phase() == :asking) == any ui.is_pressed(key) returned true { key is :char('q' | 'Q') }
  }

  // At the question, n or Esc always leaves the night paused, and nothing else does.
  claim if has_night and (old app).phase() == :asking {
    (app.phase() == :paused)
      == any ui.is_pressed(key) returned true { key is :escape | :char('n' | 'N') }
  }

  // A night opens only into play, and never goes back to having nothing to lose.
  claim if has_night {
    if (old app).phase() == :unopened {
      app.phase() is :unopened | :playing
    } else {
      app.phase() != :unopened
    }
  }

  // While the player can see the game, no key loses a night or what isn't saved, except a y that
  // answers the question.
  spec is_in_night = has_night and (old app).phase() != :unopened
  spec is_behind = old app.progress is some(progress) and not progress.unsaved.is_empty()
  claim before ui.quit() {
    if is_at_stake(old app) and not is_too_small returned true {
      (if is_in_night { (old app).phase() == :asking } else { (old app).is_warning() })
        and any ui.is_pressed(key) returned true { key is :char('y' | 'Y') }
    } else {
      any ui.is_pressed(key) returned true { key is :char('q' | 'Q') }
    }
  }

  // Whichever way the player quits, a finished day is lost only if it can't be saved just then.
  claim before ui.quit() {
    if is_behind { week_file.save called }
  }

  // That y does quit, and so does q where it doesn't ask.
  claim (ui.quit called)
    == if is_at_stake(old app) and not is_too_small returned true {
      any ui.is_pressed(key) returned true { key is :char('y' | 'Y') }
    } else {
      any ui.is_pressed(key) returned true { key is :char('q' | 'Q') }
    }

  // Between nights, q always warns of what isn't saved, and going back changes nothing.
  claim if not (old app).is_warning() {
    app.is_warning()
      == (is_behind
        and not week_file.save returned _
        and not is_in_night
        and not is_too_small returned true
        and any ui.is_pressed(key) returned true { key is :char('q' | 'Q') })
  }

  claim if (old app).is_warning() {
    (not app.is_warning())
      == (week_file.save returned _ or any ui.is_pressed(key) returned true {
        carries_on(key) or key is :escape | :char('n' | 'N')
      })
  }

  claim if (old app).is_warning() or app.is_warning() {
    identical(app.game, old app.game)
      and (identical(app.progress, old app.progress) or ui.quit called)
      and app.phase() == (old app).phase()
  }

  // Wherever a small letter would have been taken, its capital is. Neither needs Shift or Ctrl.
  claim every ui.is_pressed(key) returned was_pressed {
    if not was_pressed and key is :char(letter) and letter is 'a'..='z' {
      any ui.is_pressed(other) returned _ { other == :char(letter.upper_ascii()) }
    }
  }

  claim before ui.is_pressed(_, mods, _) { mods is :plain }

  // Only a key that drives or brakes calls off a cue or a stop. A second Space or a pause doesn't.
  claim if has_night and not rules.orders_stand(was, app.game.night) {
    any ui.is_pressed(key) returned true { works_motor(key) }
  }

  // The machine does nothing that no key told it to.
  claim if has_night and not rules.waits_for_orders(was, app.game.night) {
    any ui.is_pressed(key) returned true { works_motor(key) or works_gripper(key) }
  }

  // The clock moves once for each beat of the timer.
  claim before ui.every(_, period) { period == 25ms }
  claim if has_night {
    app.game.night.ticks == was.ticks + Int(ui.every returned true)
  }

  // Each tick of play is time alone. Only working the machine or carrying on starts the count
  // again.
  claim if has_night and (old app).phase() == :playing {
    app.ticks_alone - (app.game.night.ticks - was.ticks)
      == if any ui.is_pressed(key) returned true { works_motor(key) or works_gripper(key) } {
        0
      } else {
        old app.ticks_alone
      }
  }

  claim if (old app).phase() != :playing and app.phase() == :playing { app.ticks_alone == 0 }

  // Only Enter or r dismisses the tally or the ledger.
  claim if not has_night and app.game.night != was {
    any ui.is_pressed(key) returned true { key is :enter | :char('r' | 'R') }
  }

  // The ledger can't be left until it has shown for a second of the timer's beats, with no break.
  claim if leaves_ledger(old app, app) { old app.ledger_ticks >= 40 }
  claim app.ledger_ticks
    == if app.is_on_ledger() and not app.is_warning() and not is_too_small returned true {
      old app.ledger_ticks + Int(ui.every returned true)
    } else {
      0
    }

  // The next night waits for the player, and nothing is carried over into its tally.
  claim if not has_night and app.game.night != was {
    app.phase() == :unopened and rules.is_fresh(app.game.night)
  }

  // A week changes only as a night closes or the ledger is left, and then it's always saved.
  claim match (old app.progress, app.progress) {
    (some(before), some(after)) => if closes(old app, app) {
      after.today == before.today
        and before.today is some(day)
        and enters(before.week, day, app.game.night, after.week)
    } else if leaves_ledger(old app, app) {
      after.week == before.week.next()
    } else {
      after.week == before.week and (after.unsaved == before.unsaved or week_file.save returned _)
    }
    (none, none) => true
    else => false
  }

  // The only other saves are those that try again, at a q that asks or quits or a y that quits.
  claim (week_file.save called)
    == (app.progress is not none and (closes(old app, app) or leaves_ledger(old app, app))
      or is_behind and any ui.is_pressed(key) returned true { key is :char('q' | 'Q' | 'y' | 'Y') })
  claim every week_file.save(_, saved) returned _ { saved == app.progress?.week }
  claim if week_file.save called {
    app.progress is some(after) and after.unsaved.is_empty() == week_file.save returned _
  }

  // Enter brings up just what a start from the week's file would, with the rack as it was left.
  claim if moves_on(old app) and app.progress is some(after) {
    after.today == Day.all.get(after.week.shifts.size) and after.opens_with(app.game)
  }

  claim if moves_on(old app) and was.is_closed() and app.today() is not none {
    app.game.night.jukebox.rack == was.jukebox.rack
  }

  // Enter on the ledger opens Monday with Sunday's rack, and with none of last week's takings.
  claim if moves_on(old app) and old app.progress is some(before) and before.today is none {
    app.game.night.jukebox.rack == before.week.shifts[6].rack
      and app.progress is some(after)
      and after.today == :monday
      and after.week.takings() == 0
  }

  // Nothing else changes the day, and r opens the same one again.
  claim if not moves_on(old app) { app.today() == (old app).today() }
  claim if not has_night and app.game.night != was and app.progress is some(after) {
    after.opens_with(app.game)
  }

  ui.with_size((columns, rows) => {
    // The night stands still while the player can't see all of it, and so does the question.
    claim if columns < 80 or rows < 24 {
      identical(app.game, old app.game)
        and (identical(app, (old app).without_ledger_ticks()) or ui.quit called)
    }

    claim (is_too_small returned true) == (columns < 80 or rows < 24)

    if is_too_small(columns, rows) {
      app.restart_ledger_delay()
      keys.handle_in_small_terminal(edit app)
      return app_view.ask_for_room(columns, rows, app)
    }

    keys.handle(edit app)
    ui.canvas(
      (edit screen) => stage.draw_centered(
        edit screen,
        (edit frame) => app_view.draw(edit frame, app),
      )
    )
  })
}

// Quitting would lose a night or what still can't be saved, or the player has been warned of that.
spec fn is_at_stake(before: App) -> Bool {
  before.phase() != :unopened and not before.game.night.is_closed()
    or before.is_warning()
    or before.progress is some(progress)
      and not progress.unsaved.is_empty()
      and not week_file.save returned _
}

spec fn is_left_alone(app: App) -> Bool {
  app.ticks_alone == 30 * 40 and not app.game.night.is_closed()
}

spec fn closes(before: App, after: App) -> Bool {
  not before.game.night.is_closed() and after.game.night.is_closed()
}

spec fn leaves_ledger(before: App, after: App) -> Bool {
  before.is_on_ledger() and not after.is_on_ledger()
}

// Enter was pressed on a tally or the ledger.
spec fn moves_on(before: App) -> Bool {
  (before.game.night.is_closed() or before.is_on_ledger())
    and not before.is_warning()
    and any ui.is_pressed(key) returned true { key is :enter }
}

// The night takes that day's place in the week, and the days before it stay as they were.
spec fn enters(before: Week, day: Day, night: Night, after: Week) -> Bool {
  after == Week { ..before, shifts: after.shifts }
    and Int(day) <= before.shifts.size <= Int(day) + 1
    and after.shifts
      == before.shifts[..Int(day)] + [Shift { takings: night.takings(), rack: night.jukebox.rack }]
}

spec fn carries_on(key: Key) -> Bool { key is :enter | :char(' ') | :char('p' | 'P') }

fn is_too_small(columns: Size, rows: Size) -> Bool {
  claim result == (columns < 80 or rows < 24)

  columns < stage.columns or rows < stage.rows
}
