// What each key, and each beat of the timer, does on each screen.
import extra/term_ui as ui
import extra/tui { Key }
import ./app { App }
import ./key_rules { works_gripper, works_motor }
import ./night { Night }
import ./rules
import ./ticks { tick_length }
import ./week_rules

// Each handler here claims this, as view.show does, so that the proof can take one at a time. All
// of them together are too much for it.
spec fn keeps_rules(before: App, after: App) -> Bool {
  key_rules.are_kept(before, after) and week_rules.are_kept(before, after)
}

pub fn handle(edit app: App) {
  claim keeps_rules(old app, app)

  if app.is_asking { return handle_question(edit app) }
  if handle_q(edit app) { return }

  match app.screen {
    :opening | :paused => handle_instructions(edit app)
    :playing => handle_play(edit app)
    :tally => handle_tally(edit app)
    :ledger => handle_ledger(edit app)
  }
}

// There's no room for the question here, so q doesn't ask it.
pub fn handle_in_small_terminal(edit app: App) {
  if is_pressed(:char('q')) { quit(edit app) }
}

// Returns whether q was pressed.
fn handle_q(edit app: App) -> Bool {
  proved require not app.is_asking
  claim result == key_rules.pressed_quit()
  claim if result { keeps_rules(old app, app) } else { identical(app, old app) }

  if not is_pressed(:char('q')) { return false }
  app.catch_up()
  if app.has_something_to_lose() { app.ask() } else { ui.quit() }
  true
}

fn handle_question(edit app: App) {
  proved require app.is_asking
  claim keeps_rules(old app, app)

  if is_pressed(:char('y')) {
    quit(edit app)
  } else if is_any_pressed([:char('n'), :escape]) {
    app.dismiss_question()
  } else if is_told_to_play() {
    app.dismiss_question()
    if app.screen == :paused { app.carry_on() }
  }
}

fn handle_instructions(edit app: App) {
  proved require app.screen is :opening | :paused and not app.is_asking
  claim keeps_rules(old app, app)

  if is_told_to_play() { app.carry_on() }
}

fn handle_play(edit app: App) {
  proved require app.screen == :playing

  // The last claim covers the others, but is much quicker to prove after them.
  claim rules.are_kept(old app.game.night, app.game.night)
  claim key_rules.playing_is_right(old app, app)
  claim key_rules.pausing_is_right(old app, app)
  claim keeps_rules(old app, app)

  if is_any_pressed([:char('p'), :escape]) { return app.pause() }
  work_machine(edit app)
  if ui.every("tick", tick_length) { app.tick_night() }
}

fn work_machine(edit app: App) {
  proved require app.screen == :playing

  // Each press reaches the machine, and nothing else works it.
  claim (Night.drive called) == any ui.is_pressed(key) returned true { works_motor(key) }
  claim (Night.use_gripper called) == any ui.is_pressed(key) returned true { works_gripper(key) }

  // These spare the proof of handle_play from going through each key.
  claim every ui.is_pressed(key) returned _ { works_motor(key) or works_gripper(key) }
  claim key_rules.takes_capitals()
  claim app.screen == :playing and identical(app.progress, old app.progress)
  claim app.game.night.ticks == old app.game.night.ticks
  claim rules.orders_stand(old app.game.night, app.game.night) or key_rules.pressed_motor_key()
  claim if key_rules.pressed_machine_key() { app.ticks_alone == 0 } else { identical(app, old app) }

  if is_any_pressed([:left, :char('a')]) {
    app.drive(:left)
  } else if is_any_pressed([:right, :char('d')]) {
    app.drive(:right)
  } else if is_any_pressed([:down, :char('s')]) {
    app.drive(:brake)
  } else if is_any_pressed([:up, :char('w'), :char(' ')]) {
    app.use_gripper()
  }
}

// Neither Enter nor r is used in play, so a late press can't dismiss the tally.
fn handle_tally(edit app: App) {
  proved require app.screen == :tally and not app.is_asking
  claim keeps_rules(old app, app)

  if is_pressed(:enter) { app.move_on() } else if is_pressed(:char('r')) { app.replay() }
}

fn handle_ledger(edit app: App) {
  proved require app.screen == :ledger and not app.is_asking
  claim keeps_rules(old app, app)

  if not app.can_leave_ledger() {
    if ui.every("ledger", tick_length) { app.tick_ledger() }
  } else if is_pressed(:enter) {
    app.move_on()
  }
}

fn quit(edit app: App) {
  app.catch_up()
  ui.quit()
}

fn is_told_to_play() -> Bool { is_any_pressed([:enter, :char(' '), :char('p')]) }

// A small letter stands for its capital too, so that Caps Lock makes no difference.
fn is_pressed(key: Key) -> Bool {
  if ui.is_pressed(key) { return true }
  key is :char(letter) and letter is 'a'..='z' and ui.is_pressed(:char(letter.upper_ascii()))
}

fn is_any_pressed(keys: [Key]) -> Bool { keys.any(key => is_pressed(key)) }
