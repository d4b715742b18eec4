// The rules of the keys, as comparisons of the app before and after one pass of view.show, which
// claims them. They also ask which keys that pass took. They name the keys and read the fields
// afresh, and not through keys.stet or App's methods, so that a slip in those shows.
import extra/term_ui as ui
import extra/tui { Key }
import ./app { App }
import ./rules
import ./stage
import ./week_file

pub spec fn are_kept(before: App, after: App) -> Bool {
  playing_is_right(before, after)
    and pausing_is_right(before, after)
    and quitting_is_right(before, after)
    and takes_capitals()
}

// Playing

pub spec fn playing_is_right(before: App, after: App) -> Bool {
  if has_night(before) {
    rules.are_kept(before.game.night, after.game.night)
      and follows_timer(before, after)
      and follows_only_keys(before, after)
      and never_goes_back(before, after)
  } else {
    waits_for_next_night(before, after)
  }
}

// The clock moves once for each beat of the timer.
spec fn follows_timer(before: App, after: App) -> Bool {
  after.game.night.ticks == before.game.night.ticks + Int(ui.every returned true)
}

// Only a key that drives or brakes calls off a cue or a stop. A second Space or a pause doesn't.
// And the machine does nothing that no key told it to.
spec fn follows_only_keys(before: App, after: App) -> Bool {
  (was, now) = (before.game.night, after.game.night)
  (rules.orders_stand(was, now) or pressed_motor_key())
    and (rules.waits_for_orders(was, now) or pressed_machine_key())
}

// A night opens only into play, and never goes back to having nothing to lose.
spec fn never_goes_back(before: App, after: App) -> Bool {
  if before.screen == :opening {
    after.screen is :opening | :playing
  } else {
    after.screen is :playing | :paused | :tally
  }
}

// Only Enter or r brings another night. It waits for the player, and has a clean tally.
spec fn waits_for_next_night(before: App, after: App) -> Bool {
  if after.game.night != before.game.night {
    (pressed_enter() or pressed_replay())
      and after.screen is :opening | :ledger
      and rules.is_fresh(after.game.night)
  }
}

// Pausing

pub spec fn pausing_is_right(before: App, after: App) -> Bool {
  pauses_when_due(before, after)
    and counts_time_alone(before, after)
    and stands_still(before, after)
    and carries_on_when_told(before, after)
}

// During play, p or Esc always pauses, and so do 30 seconds alone. Nothing else does.
spec fn pauses_when_due(before: App, after: App) -> Bool {
  if before.screen == :playing {
    shows_pause(after) == (is_left_alone(after) or pressed_pause())
  }
}

// Each tick of play is time alone. Only working the machine or carrying on starts the count again.
spec fn counts_time_alone(before: App, after: App) -> Bool {
  elapsed = after.game.night.ticks - before.game.night.ticks
  if before.screen == :playing {
    after.ticks_alone - elapsed == if pressed_machine_key() { 0 } else { before.ticks_alone }
  } else {
    after.screen != :playing or after.ticks_alone == 0
  }
}

// A pause or the question leaves the night and the crowd's luck exactly as they were, from the key
// that stops play to the key that carries on.
spec fn stands_still(before: App, after: App) -> Bool {
  is_stopped_by_key =
    before.screen == :playing and after.screen == :paused and not is_left_alone(after)
  if before.screen is :opening | :paused or is_stopped_by_key { identical(after.game, before.game) }
}

// Only Space, Enter or p opens the diner or ends a pause, and it always does, unless it's the
// answer to a question between nights.
spec fn carries_on_when_told(before: App, after: App) -> Bool {
  is_waiting = before.screen == :paused or before.screen == :opening and not before.is_asking
  if before.screen != :playing {
    (after.screen == :playing) == (is_waiting and pressed_carry_on())
  }
}

spec fn shows_pause(app: App) -> Bool { app.screen == :paused and not app.is_asking }

spec fn is_left_alone(app: App) -> Bool { app.ticks_alone == 30 * 40 and app.screen != :tally }

// Quitting

spec fn quitting_is_right(before: App, after: App) -> Bool {
  quits_when_told(before)
    and asks_first(before, after)
    and takes_answer(before, after)
    and asks_without_change(before, after)
}

// While the player can see the game, no key loses a night or what isn't saved, except a y that
// answers the question. However they quit, a finished day is lost only if it can't be saved then.
pub spec fn may_quit(before: App) -> Bool {
  (if must_ask(before) { before.is_asking and pressed_yes() } else { pressed_quit() })
    and if is_behind(before) { week_file.save called }
}

// That y does quit, and so does q where it doesn't ask.
spec fn quits_when_told(before: App) -> Bool {
  (ui.quit called) == if must_ask(before) { pressed_yes() } else { pressed_quit() }
}

// q always asks where it has to, and nothing else does. In a night, the question is a pause.
spec fn asks_first(before: App, after: App) -> Bool {
  (before.is_asking or after.is_asking == (must_ask(before) and pressed_quit()))
    and if is_in_night(before) and after.is_asking { after.screen == :paused }
}

// In a night, n or Esc always leaves it paused, and nothing else does. Between nights, the keys
// that carry on go back as well, and the question also comes down once there's nothing to lose.
spec fn takes_answer(before: App, after: App) -> Bool {
  if before.is_asking {
    if is_in_night(before) {
      shows_pause(after) == pressed_no()
    } else {
      (not after.is_asking) == (pressed_no() or pressed_carry_on() or week_file.save returned _)
    }
  }
}

// Between nights, being asked and going back changes nothing.
spec fn asks_without_change(before: App, after: App) -> Bool {
  if not is_in_night(before) and (before.is_asking or after.is_asking) {
    identical(after.game, before.game)
      and (identical(after.progress, before.progress) or ui.quit called)
      and after.screen == before.screen
  }
}

// There's room for the question, and it's up, or quitting would lose a night or what still can't
// be saved.
spec fn must_ask(before: App) -> Bool {
  has_room()
    and (before.is_asking
      or is_in_night(before)
      or is_behind(before) and not week_file.save returned _)
}

// Capitals

// Wherever a small letter would have been taken, its capital is.
pub spec fn takes_capitals() -> Bool {
  every ui.is_pressed(key) returned was_pressed {
    if not was_pressed and key is :char(letter) and letter is 'a'..='z' {
      any ui.is_pressed(other) returned _ { other == :char(letter.upper_ascii()) }
    }
  }
}

// Terms

// There's a night to play, though it may not have opened.
pub spec fn has_night(app: App) -> Bool { app.screen is :opening | :playing | :paused }

spec fn is_in_night(app: App) -> Bool { app.screen is :playing | :paused }

pub spec fn is_behind(app: App) -> Bool {
  app.progress is some(progress) and not progress.unsaved.is_empty()
}

pub spec fn has_room() -> Bool { not stage.is_too_small returned true }

pub spec fn pressed_quit() -> Bool {
  any ui.is_pressed(key) returned true { key is :char('q' | 'Q') }
}

pub spec fn pressed_yes() -> Bool {
  any ui.is_pressed(key) returned true { key is :char('y' | 'Y') }
}

spec fn pressed_no() -> Bool {
  any ui.is_pressed(key) returned true { key is :escape | :char('n' | 'N') }
}

spec fn pressed_pause() -> Bool {
  any ui.is_pressed(key) returned true { key is :escape | :char('p' | 'P') }
}

spec fn pressed_carry_on() -> Bool {
  any ui.is_pressed(key) returned true { key is :enter | :char(' ' | 'p' | 'P') }
}

pub spec fn pressed_enter() -> Bool {
  any ui.is_pressed(key) returned true { key is :enter }
}

spec fn pressed_replay() -> Bool {
  any ui.is_pressed(key) returned true { key is :char('r' | 'R') }
}

pub spec fn pressed_motor_key() -> Bool {
  any ui.is_pressed(key) returned true { works_motor(key) }
}

pub spec fn pressed_machine_key() -> Bool {
  any ui.is_pressed(key) returned true { works_motor(key) or works_gripper(key) }
}

pub spec fn works_motor(key: Key) -> Bool {
  key is :left | :right | :down | :char('a' | 'A') | :char('d' | 'D') | :char('s' | 'S')
}

pub spec fn works_gripper(key: Key) -> Bool { key is :up | :char('w' | 'W') | :char(' ') }
