// What the screen shows, and what each key does.
import extra/term_ui as ui
import extra/tui { Frame, Key }
import ./closing_view
import ./diner_view
import ./game { Game, NightNumber }
import ./help_view
import ./machine_view
import ./night { Night }
import ./progress { Progress }
import ./question_view
import ./rules
import ./stage { Ink }
import ./ticks { tick_length, ticks_per_second }
import ./week { Day, Shift, Week }
import ./week_file
import ./week_view
import ./wording

type Screen =
  | opening  // the instructions, with the night waiting behind them
  | playing
  | paused
  | tally
  | ledger

// Enter also brings up the ledger, so a doubled press would skip it if it didn't wait this long.
const ledger_delay = ticks_per_second

// The game can't tell whether anyone is watching, so it pauses when it has been left this long.
const longest_alone = 30 * ticks_per_second

pub type App {
  game: Game,
  // This is none unless the night is part of a week.
  progress: Progress? = none,
  screen: Screen = :opening,
  // Whether q's question is up, in front of that screen.
  is_asking: Bool = false,
  // How long the ledger has shown since it last came up. It's counted only until Enter works.
  ledger_ticks: Size = 0,
  // How long the night has run since the player last worked the machine, opened or carried on.
  ticks_alone: Size = 0,
}
  // The tally is up exactly if the night has closed, and the ledger if the week has no day left.
  claim (@screen == :tally) == (@game.night.ticks >= 4 * 60 * 40)
  claim (@screen == :ledger) == (@progress is some(progress) and progress.today is none)
  // Nothing is played behind the question, and there's no question without something to lose.
  claim if @is_asking {
    @screen != :playing
      and (@screen == :paused or @progress is some(progress) and not progress.unsaved.is_empty())
  }
  // A night never runs for more than 30 seconds without the player.
  claim @ticks_alone <= 30 * 40
  claim if @screen == :playing { @ticks_alone < 30 * 40 }
  // A night of a week that has closed is that week's last finished day.
  claim if @progress is some(progress) and @game.night.ticks >= 4 * 60 * 40 {
    progress.today is some(day)
      and progress.week.shifts.size == Int(day) + 1
      and progress.week.shifts[Int(day)].rack == @game.night.jukebox.rack
  }
  // No time counts as the ledger's while something else is showing.
  claim if @ledger_ticks > 0 { @screen == :ledger and not @is_asking }

pub fn App.new(number: NightNumber) -> App {
  claim result.screen == :opening and rules.is_fresh(result.game.night)
  claim result.progress is none and not result.is_asking and result.ledger_ticks == 0

  App { game: Game.new(number) }
}

pub fn App.in_week(take progress: Progress) -> App {
  claim result.screen is :opening | :ledger and rules.is_fresh(result.game.night)
  claim identical(result.progress, some(progress))
    and not result.is_asking
    and result.ledger_ticks == 0
  claim progress.opens_with(result.game)

  game = progress.game()
  screen: Screen = if progress.today is none { :ledger } else { :opening }
  App { game, progress, screen }
}

fn App.today(self) -> Day? { try @progress?.today }

// Whether the diner has opened, and not yet closed.
fn App.is_in_night(self) -> Bool { @screen is :playing | :paused }

fn App.has_something_to_lose(self) -> Bool {
  @is_in_night() or @progress is some(progress) and progress.is_behind()
}

fn App.can_leave_ledger(self) -> Bool { @ledger_ticks >= ledger_delay }

fn App.unsaved_text(self) -> Text? { wording.unsaved_text(try @progress) }

// Opens the diner, or ends a pause.
fn App.carry_on(edit self) {
  proved require @screen is :opening | :paused and not @is_asking

  (@screen, @ticks_alone) = (:playing, 0)
}

// Leaves a tally or the ledger for what follows it.
fn App.move_on(edit self) {
  var progress = @progress else {
    self = App.new(@game.number +% 1)
    return
  }

  progress.move_on()
  self = App.in_week(progress)
}

fn App.replay(edit self) {
  self = if @progress is some(progress) { App.in_week(progress) } else { App.new(@game.number) }
}

// Puts up q's question, which pauses a night that's in play.
fn App.ask(edit self) {
  proved require @has_something_to_lose()

  if @screen == :playing { @screen = :paused }
  (@is_asking, @ledger_ticks) = (true, 0)
}

// Tries a failed save again. If that leaves nothing to lose, the question comes down.
fn App.catch_up(edit self) {
  // It's down meanwhile, since App's claims have to hold whenever one of its methods is called.
  was_asking = replace(edit @is_asking, false)
  if edit @progress is some(progress) { progress.catch_up() }
  @is_asking = was_asking and @has_something_to_lose()
}

// This runs again after every key or timer, so a change that mustn't be repeated needs a handler.
pub fn show(edit app: App) {
  spec was = old app.game.night
  spec has_night = not was.is_closed() and not (old app).is_on_ledger()
  claim if has_night { rules.are_kept(was, app.game.night) }

  // A pause or the question leaves the night and the crowd's luck exactly as they were, from the
  // key that stops play to the key that carries on.
  claim if has_night
      and ((old app).phase() != :playing or app.phase() != :playing and not is_left_alone(app)) {
    identical(app.game, old app.game)
  }

  // A pause or the question lasts until the player ends it, and Space, Enter or p always does.
  claim if (old app).phase() != :playing and app.phase() == :playing {
    any ui.is_pressed(key) returned true { carries_on(key) }
  }

  claim if has_night and (old app).phase() != :playing and not (old app).is_warning() {
    (app.phase() == :playing) == any ui.is_pressed(key) returned true { carries_on(key) }
  }

  // During play, p or Esc always pauses, and so do 30 seconds alone. Nothing else does.
  claim if has_night and (old app).phase() == :playing {
    (app.phase() == :paused)
      == (is_left_alone(app)
        or any ui.is_pressed(key) returned true { key is :escape | :char('p' | 'P') })
  }

  // In play or in a pause, q always asks if there's room to, and nothing else does.
  claim if has_night
      and (old app).phase() is :playing | :paused
      and not is_too_small returned true {
    (app.phase() == :asking) == any ui.is_pressed(key) returned true { key is :char('q' | 'Q') }
  }

  // At the question, n or Esc always leaves the night paused, and nothing else does.
  claim if has_night and (old app).phase() == :asking {
    (app.phase() == :paused)
      == any ui.is_pressed(key) returned true { key is :escape | :char('n' | 'N') }
  }

  // A night opens only into play, and never goes back to having nothing to lose.
  claim if has_night {
    if (old app).phase() == :unopened {
      app.phase() is :unopened | :playing
    } else {
      app.phase() != :unopened
    }
  }

  // While the player can see the game, no key loses a night or what isn't saved, except a y that
  // answers the question.
  spec is_in_night = has_night and (old app).phase() != :unopened
  spec is_behind = old app.progress is some(progress) and not progress.unsaved.is_empty()
  claim before ui.quit() {
    if is_at_stake(old app) and not is_too_small returned true {
      (if is_in_night { (old app).phase() == :asking } else { (old app).is_warning() })
        and any ui.is_pressed(key) returned true { key is :char('y' | 'Y') }
    } else {
      any ui.is_pressed(key) returned true { key is :char('q' | 'Q') }
    }
  }

  // Whichever way the player quits, a finished day is lost only if it can't be saved just then.
  claim before ui.quit() {
    if is_behind { week_file.save called }
  }

  // That y does quit, and so does q where it doesn't ask.
  claim (ui.quit called)
    == if is_at_stake(old app) and not is_too_small returned true {
      any ui.is_pressed(key) returned true { key is :char('y' | 'Y') }
    } else {
      any ui.is_pressed(key) returned true { key is :char('q' | 'Q') }
    }

  // Between nights, q always warns of what isn't saved, and going back changes nothing.
  claim if not (old app).is_warning() {
    app.is_warning()
      == (is_behind
        and not week_file.save returned _
        and not is_in_night
        and not is_too_small returned true
        and any ui.is_pressed(key) returned true { key is :char('q' | 'Q') })
  }

  claim if (old app).is_warning() {
    (not app.is_warning())
      == (week_file.save returned _ or any ui.is_pressed(key) returned true {
        carries_on(key) or key is :escape | :char('n' | 'N')
      })
  }

  claim if (old app).is_warning() or app.is_warning() {
    identical(app.game, old app.game)
      and (identical(app.progress, old app.progress) or ui.quit called)
      and app.phase() == (old app).phase()
  }

  // Wherever a small letter would have been taken, its capital is. Neither needs Shift or Ctrl.
  claim every ui.is_pressed(key) returned was_pressed {
    if not was_pressed and key is :char(letter) and letter is 'a'..='z' {
      any ui.is_pressed(other) returned _ { other == :char(letter.upper_ascii()) }
    }
  }

  claim before ui.is_pressed(_, mods, _) { mods is :plain }

  // Only a key that drives or brakes calls off a cue or a stop. A second Space or a pause doesn't.
  claim if has_night and not rules.orders_stand(was, app.game.night) {
    any ui.is_pressed(key) returned true { works_motor(key) }
  }

  // The machine does nothing that no key told it to.
  claim if has_night and not rules.waits_for_orders(was, app.game.night) {
    any ui.is_pressed(key) returned true { works_motor(key) or works_gripper(key) }
  }

  // The clock moves once for each beat of the timer.
  claim before ui.every(_, period) { period == 25ms }
  claim if has_night {
    app.game.night.ticks == was.ticks + Int(ui.every returned true)
  }

  // Each tick of play is time alone. Only working the machine or carrying on starts the count
  // again.
  claim if has_night and (old app).phase() == :playing {
    app.ticks_alone - (app.game.night.ticks - was.ticks)
      == if any ui.is_pressed(key) returned true { works_motor(key) or works_gripper(key) } {
        0
      } else {
        old app.ticks_alone
      }
  }

  claim if (old app).phase() != :playing and app.phase() == :playing { app.ticks_alone == 0 }

  // Only Enter or r dismisses the tally or the ledger.
  claim if not has_night and app.game.night != was {
    any ui.is_pressed(key) returned true { key is :enter | :char('r' | 'R') }
  }

  // The ledger can't be left until it has shown for a second of the timer's beats, with no break.
  claim if leaves_ledger(old app, app) { old app.ledger_ticks >= 40 }
  claim app.ledger_ticks
    == if app.is_on_ledger() and not app.is_warning() and not is_too_small returned true {
      old app.ledger_ticks + Int(ui.every returned true)
    } else {
      0
    }

  // The next night waits for the player, and nothing is carried over into its tally.
  claim if not has_night and app.game.night != was {
    app.phase() == :unopened and rules.is_fresh(app.game.night)
  }

  // A week changes only as a night closes or the ledger is left, and then it's always saved.
  claim match (old app.progress, app.progress) {
    (some(before), some(after)) => if closes(old app, app) {
      after.today == before.today
        and before.today is some(day)
        and enters(before.week, day, app.game.night, after.week)
    } else if leaves_ledger(old app, app) {
      after.week == before.week.next()
    } else {
      after.week == before.week and (after.unsaved == before.unsaved or week_file.save returned _)
    }
    (none, none) => true
    else => false
  }

  // The only other saves are those that try again, at a q that asks or quits or a y that quits.
  claim (week_file.save called)
    == (app.progress is not none and (closes(old app, app) or leaves_ledger(old app, app))
      or is_behind and any ui.is_pressed(key) returned true { key is :char('q' | 'Q' | 'y' | 'Y') })
  claim every week_file.save(_, saved) returned _ { saved == app.progress?.week }
  claim if week_file.save called {
    app.progress is some(after) and after.unsaved.is_empty() == week_file.save returned _
  }

  // Enter brings up just what a start from the week's file would, with the rack as it was left.
  claim if moves_on(old app) and app.progress is some(after) {
    after.today == Day.all.get(after.week.shifts.size) and after.opens_with(app.game)
  }

  claim if moves_on(old app) and was.is_closed() and app.today() is not none {
    app.game.night.jukebox.rack == was.jukebox.rack
  }

  // Enter on the ledger opens Monday with Sunday's rack, and with none of last week's takings.
  claim if moves_on(old app) and old app.progress is some(before) and before.today is none {
    app.game.night.jukebox.rack == before.week.shifts[6].rack
      and app.progress is some(after)
      and after.today == :monday
      and after.week.takings() == 0
  }

  // Nothing else changes the day, and r opens the same one again.
  claim if not moves_on(old app) { app.today() == (old app).today() }
  claim if not has_night and app.game.night != was and app.progress is some(after) {
    after.opens_with(app.game)
  }

  ui.with_size((columns, rows) => {
    // The night stands still while the player can't see all of it, and so does the question.
    claim if columns < 80 or rows < 24 {
      identical(app.game, old app.game)
        and (identical(app, App { ..old app, ledger_ticks: 0 }) or ui.quit called)
    }

    claim (is_too_small returned true) == (columns < 80 or rows < 24)

    if is_too_small(columns, rows) { return show_too_small(columns, rows, edit app) }

    handle_events(edit app)
    ui.canvas(
      (edit screen) => stage.draw_centered(edit screen, (edit frame) => draw(edit frame, app))
    )
  })
}

// These are the terms that the claims were written in.
type Phase = unopened | playing | paused | asking

spec fn App.phase(self) -> Phase {
  match @screen {
    :opening | :ledger => :unopened
    :playing | :tally => :playing
    :paused => if @is_asking { :asking } else { :paused }
  }
}

spec fn App.is_warning(self) -> Bool { @is_asking and @screen != :paused }

spec fn App.is_on_ledger(self) -> Bool { @progress is some(progress) and progress.today is none }

// Quitting would lose a night or what still can't be saved, or the player has been warned of that.
spec fn is_at_stake(before: App) -> Bool {
  before.phase() != :unopened and not before.game.night.is_closed()
    or before.is_warning()
    or before.progress is some(progress)
      and not progress.unsaved.is_empty()
      and not week_file.save returned _
}

spec fn is_left_alone(app: App) -> Bool {
  app.ticks_alone == 30 * 40 and not app.game.night.is_closed()
}

spec fn closes(before: App, after: App) -> Bool {
  not before.game.night.is_closed() and after.game.night.is_closed()
}

spec fn leaves_ledger(before: App, after: App) -> Bool {
  before.is_on_ledger() and not after.is_on_ledger()
}

// Enter was pressed on a tally or the ledger.
spec fn moves_on(before: App) -> Bool {
  (before.game.night.is_closed() or before.is_on_ledger())
    and not before.is_warning()
    and any ui.is_pressed(key) returned true { key is :enter }
}

// The night takes that day's place in the week, and the days before it stay as they were.
spec fn enters(before: Week, day: Day, night: Night, after: Week) -> Bool {
  after == Week { ..before, shifts: after.shifts }
    and Int(day) <= before.shifts.size <= Int(day) + 1
    and after.shifts
      == before.shifts[..Int(day)] + [Shift { takings: night.takings(), rack: night.jukebox.rack }]
}

spec fn carries_on(key: Key) -> Bool { key is :enter | :char(' ') | :char('p' | 'P') }

spec fn works_motor(key: Key) -> Bool {
  key is :left | :right | :down | :char('a' | 'A') | :char('d' | 'D') | :char('s' | 'S')
}

spec fn works_gripper(key: Key) -> Bool { key is :up | :char('w' | 'W') | :char(' ') }

fn is_too_small(columns: Size, rows: Size) -> Bool {
  claim result == (columns < 80 or rows < 24)

  columns < stage.columns or rows < stage.rows
}

// There's no room for the question here, so q doesn't ask it.
fn show_too_small(columns: Size, rows: Size, edit app: App) {
  app.ledger_ticks = 0
  if is_pressed(:char('q')) { quit(edit app) }
  if app.unsaved_text() is some(loss) { ui.text("Not saved: {loss}.") }
  ui.text(
    "The jukebox needs a terminal of {stage.columns} by {stage.rows}, and this is {columns} by {rows}. Enlarge it, or press q to quit."
  )
}

fn handle_events(edit app: App) {
  if app.is_asking { return answer_question(edit app) }
  if is_pressed(:char('q')) { return ask_or_quit(edit app) }

  match app.screen {
    :opening | :paused => if is_told_to_play() { app.carry_on() }
    :playing => if is_any_pressed([:char('p'), :escape]) {
      app.screen = :paused
    } else {
      play(edit app)
    }
    // Neither Enter nor r is used in play, so a late press can't dismiss the tally.
    :tally => if is_pressed(:enter) {
      app.move_on()
    } else if is_pressed(:char('r')) {
      app.replay()
    }
    :ledger => if not app.can_leave_ledger() {
      if ui.every("ledger", tick_length) { app.ledger_ticks += 1 }
    } else if is_pressed(:enter) {
      app.move_on()
    }
  }
}

fn ask_or_quit(edit app: App) {
  app.catch_up()
  if app.has_something_to_lose() { app.ask() } else { ui.quit() }
}

fn answer_question(edit app: App) {
  if is_pressed(:char('y')) {
    quit(edit app)
  } else if is_any_pressed([:char('n'), :escape]) {
    app.is_asking = false
  } else if is_told_to_play() {
    app.is_asking = false
    if app.screen == :paused { app.carry_on() }
  }
}

fn quit(edit app: App) {
  app.catch_up()
  ui.quit()
}

fn is_told_to_play() -> Bool { is_any_pressed([:enter, :char(' '), :char('p')]) }

fn play(edit app: App) {
  proved require app.screen == :playing

  if work_machine(edit app.game.night) { app.ticks_alone = 0 }
  if not ui.every("tick", tick_length) { return }

  app.game.tick()
  app.ticks_alone += 1

  if app.game.night.is_closed() {
    // The save comes before the tally is drawn, so a day that was seen to close is kept.
    if edit app.progress is some(progress) { progress.close_today(app.game.night) }
    app.screen = :tally
  } else if app.ticks_alone >= longest_alone {
    app.screen = :paused
  }
}

// Returns whether one of the machine's keys was pressed, even if a jam kept it from acting.
fn work_machine(edit night: Night) -> Bool {
  // Each press reaches the machine, and nothing else works it.
  claim (Night.drive called) == any ui.is_pressed(key) returned true { works_motor(key) }
  claim (Night.use_gripper called) == any ui.is_pressed(key) returned true { works_gripper(key) }

  if is_any_pressed([:left, :char('a')]) {
    night.drive(:left)
  } else if is_any_pressed([:right, :char('d')]) {
    night.drive(:right)
  } else if is_any_pressed([:down, :char('s')]) {
    night.drive(:brake)
  } else if is_any_pressed([:up, :char('w'), :char(' ')]) {
    night.use_gripper()
  } else {
    return false
  }

  true
}

// A small letter stands for its capital too, so that Caps Lock makes no difference.
fn is_pressed(key: Key) -> Bool {
  if ui.is_pressed(key) { return true }
  key is :char(letter) and letter is 'a'..='z' and ui.is_pressed(:char(letter.upper_ascii()))
}

fn is_any_pressed(keys: [Key]) -> Bool { keys.any(key => is_pressed(key)) }

fn draw(edit frame: Frame, app: App) {
  if app.screen != :ledger {
    machine_view.draw(edit frame, app.game.night, app.progress?.tomorrows_favorites() else [])
  }

  if app.progress is some(progress) { week_view.draw_status(edit frame, progress) }
  if app.is_asking { draw_question(edit frame, app) } else { draw_screen(edit frame, app) }
}

fn draw_question(edit frame: Frame, app: App) {
  unsaved = app.unsaved_text()
  if app.is_in_night() { return question_view.draw_in_night(edit frame, unsaved) }

  loss = unsaved else panic("between nights, q asks only if something isn't saved")
  question_view.draw_between_nights(edit frame, loss)
}

fn draw_screen(edit frame: Frame, app: App) {
  is_week = app.progress is not none
  match app.screen {
    :opening => {
      is_replay = app.progress is some(progress) and progress.has_closed_today()
      name = night_name(app)
      help_view.draw(edit frame, if is_replay { "{name}, again" } else { name }, is_week)
      put_keys(edit frame, "Space open the diner   q quit")
    }
    :playing => {
      diner_view.draw(edit frame, app.game.night)
      put_keys(
        edit frame,
        "← → drive   ↓ brake   Space brake and grab, file or play   p pause   q quit",
      )
    }
    :paused => {
      help_view.draw(edit frame, "Paused", is_week)
      put_keys(edit frame, "Space carry on   q quit")
    }
    :tally => {
      closing_view.draw(edit frame, app.game.night, night_name(app))
      next = if app.today() == :sunday { "the ledger" } else { "next night" }
      put_keys(edit frame, "Enter {next}   r replay this night   q quit")
    }
    :ledger => {
      progress = app.progress else panic("only a week has a ledger")
      week_view.draw_ledger(edit frame, progress.week)
      next = if app.can_leave_ledger() { "Enter next week (the rack is kept)   " } else { "" }
      put_keys(edit frame, "{next}q quit")
    }
  }
}

fn night_name(app: App) -> Text {
  if app.today() is some(day) { "{day.called}" } else { "Night {app.game.number}" }
}

fn put_keys(edit frame: Frame, keys: Str) {
  stage.put_centered(edit frame, stage.rows - 1, keys, Ink.muted.style())
}
