// What each key, and each beat of the timer, does on each screen.
import extra/term_ui as ui
import extra/tui { Key }
import ./app { App }
import ./night { Night }
import ./ticks { tick_length }

pub fn handle(edit app: App) {
  if app.is_asking { return answer_question(edit app) }
  if is_pressed(:char('q')) { return ask_or_quit(edit app) }

  match app.screen {
    :opening | :paused => if is_told_to_play() { app.carry_on() }
    :playing => {
      if is_any_pressed([:char('p'), :escape]) { return app.pause() }
      work_machine(edit app)
      if ui.every("tick", tick_length) { app.tick_night() }
    }
    :tally => {
      // Neither Enter nor r is used in play, so a late press can't dismiss the tally.
      if is_pressed(:enter) { app.move_on() } else if is_pressed(:char('r')) { app.replay() }
    }
    :ledger if app.can_leave_ledger() => if is_pressed(:enter) { app.move_on() }
    :ledger => if ui.every("ledger", tick_length) { app.tick_ledger() }
  }
}

// There's no room for the question here, so q doesn't ask it.
pub fn handle_in_small_terminal(edit app: App) {
  if is_pressed(:char('q')) { quit(edit app) }
}

fn ask_or_quit(edit app: App) {
  app.catch_up()
  if app.has_something_to_lose() { app.ask() } else { ui.quit() }
}

fn answer_question(edit app: App) {
  if is_pressed(:char('y')) {
    quit(edit app)
  } else if is_any_pressed([:char('n'), :escape]) {
    app.dismiss_question()
  } else if is_told_to_play() {
    app.dismiss_question()
    if app.screen == :paused { app.carry_on() }
  }
}

fn quit(edit app: App) {
  app.catch_up()
  ui.quit()
}

fn is_told_to_play() -> Bool { is_any_pressed([:enter, :char(' '), :char('p')]) }

fn work_machine(edit app: App) {
  proved require app.screen == :playing

  // Each press reaches the machine, and nothing else works it.
  claim (Night.drive called) == any ui.is_pressed(key) returned true { works_motor(key) }
  claim (Night.use_gripper called) == any ui.is_pressed(key) returned true { works_gripper(key) }

  if is_any_pressed([:left, :char('a')]) {
    app.drive(:left)
  } else if is_any_pressed([:right, :char('d')]) {
    app.drive(:right)
  } else if is_any_pressed([:down, :char('s')]) {
    app.drive(:brake)
  } else if is_any_pressed([:up, :char('w'), :char(' ')]) {
    app.use_gripper()
  }
}

// A small letter stands for its capital too, so that Caps Lock makes no difference.
fn is_pressed(key: Key) -> Bool {
  if ui.is_pressed(key) { return true }
  key is :char(letter) and letter is 'a'..='z' and ui.is_pressed(:char(letter.upper_ascii()))
}

fn is_any_pressed(keys: [Key]) -> Bool { keys.any(key => is_pressed(key)) }

pub spec fn works_motor(key: Key) -> Bool {
  key is :left | :right | :down | :char('a' | 'A') | :char('d' | 'D') | :char('s' | 'S')
}

pub spec fn works_gripper(key: Key) -> Bool { key is :up | :char('w' | 'W') | :char(' ') }
