// q, and its question in a night. failed_saves.tests has the question about what isn't saved.
import ../screens
import ../ticks { tick_length }
import ./player { Player, down, escape, has_row, last_tick, left, right, up }

test "q quits at once where there's nothing to lose, and y and n do nothing there" {
  var player = if each(true, false) { Player.before_opening(42) } else { Player.at_closing(42) }
  before = player.screen()
  player.press("yn")
  expect player.screen() == before and not player.session.has_quit()

  player.press("q")
  expect player.session.has_quit()
}

test "at any size, q asks if the night can be seen, and otherwise quits" (columns: u8, rows: u8) {
  var player = Player.new()
  player.session.resize((columns, rows))
  player.press("q")
  if columns >= 80 and rows >= 24 {
    expect player.is_asked()
    player.press("y")
  }

  expect player.session.has_quit()
}

test "q asks on the last tick of a night, and not before the next night opens" {
  var player = Player.new(42)
  player.skip_to(last_tick)
  player.press("q")
  player.wait(1s)
  expect player.is_asked()

  player.press(" ")
  player.wait(tick_length)
  player.press("{each("r", "\r")}q")
  expect player.session.has_quit()
}

test "the question names its keys, and leaves the rack and the arm in view" {
  var player = Player.with_cue()
  player.press(each("q", "pq", "{escape}q"))
  expect player.is_asked()

  screen = player.screen()
  screens.check_machine(screen, player.app.game.night)
  expect has_row(screen, [" y ", "Quit"]) and has_row(screen, ["Space, Enter or p", "Carry on"])
  expect has_row(screen, ["n or Esc", "pause"])
}

test "y quits at the question, and does nothing in play" {
  var player = Player.new(42)
  player.press("y")
  player.wait(1s)
  expect not player.session.has_quit() and player.app.game.night.ticks == 40

  player.press("qy")
  expect player.session.has_quit()
}

test "n or Esc leaves the night paused, where y does nothing" {
  var player = Player.new(42)
  for answer in ["n", escape] {
    player.press("q")
    expect player.is_asked()

    player.press(answer)
    paused = player.screen()
    expect paused.contains("Paused") and paused.contains("1. Fetch") and not player.is_asked()

    player.press("y")
    player.wait(1s)
    expect player.screen() == paused and not player.session.has_quit()
  }

  player.press(" ")
  player.wait(1s)
  expect player.screen().contains("8:01 pm")
}

test "the question stops a moving arm, ignores other keys, and then lets the arm go on" {
  var player = Player.new(42)
  player.press("d")
  player.wait(500ms)
  var undisturbed = copy player.app.game
  player.press("q")
  asked = player.screen()
  player.wait(3s)
  expect player.is_asked() and player.screen() == asked

  for key in ["q", "a", "s", "w", "d", "r", "x", "\t", left, right, down, up] {
    player.press(key)
    expect player.is_asked() and player.screen() == asked
  }

  player.press(each(" ", "\r", "p"))
  expect player.app.game.night == undisturbed.night and player.screen().contains("►")

  // It's the same night from here on, down to who asks for what.
  player.wait(10s)
  for _ in 0..400 { undisturbed.tick() }
  expect player.app.game.night == undisturbed.night
}

test "a jam, or a Space that hasn't acted yet, is still there after the question" {
  (first, time, then, hint) = each(("a", 1s, "", "CLANG!"), ("d", 500ms, " ", "Braking…"))
  var player = Player.new(42)
  player.press(first)
  player.wait(time)
  player.press(then)
  before = player.app.game.night

  player.press("q")
  player.wait(3s)
  player.press(each(" ", "n "))
  expect player.app.game.night == before and player.screen().contains(hint)
}

test "a cue outlasts the question, and follows the song with no gap" {
  var player = Player.with_cue(42)
  player.press("q")
  player.wait(15s)
  player.press("\r")
  expect player.screen().contains("C is cued")

  player.wait_for_song_to_end()
  expect has_row(player.screen(), ["♪ Cherry Cola Kiss", "Mabel tips $1.00"])
  expect player.screen().contains("Silence 0.0s")
}

test "in a terminal that's too small, the question waits and q quits" {
  small = each((79, 24), (80, 23), (0, 0))
  var player = Player.new(42)
  player.press("q")
  (asked, before) = (player.screen(), player.app.game.night)

  player.session.resize(small)
  player.press(each("y ", "n", "p", "\r", escape))
  player.wait(1s)
  player.session.resize((80, 24))
  expect player.is_asked() and player.screen() == asked and player.app.game.night == before

  player.session.resize(small)
  player.press("q")
  expect player.session.has_quit()
}

// This goes by what's on the screen, which the claims say nothing about.
test "whatever is pressed, only a y at the question that's showing ends a night" (
  presses: List<(u8, Bool)>,
) {
  var player = Player.new(42)
  for (choice, is_stray) in presses.first_items(60) {
    likely = ["q", "Q", "y", "Y", "n", "N", "p", "P", " ", "\r", escape, "a", "D", "w"]
    key = if is_stray { "{Char(choice % 128)}" } else { "{likely[choice % likely.size]}" }
    if key == "\x03" { return }  // Ctrl-C ends it at any time.

    (was_asked, before) = (player.is_asked(), copy player.app.game.night)
    player.press(key)
    expect player.session.has_quit() == (was_asked and key.lower_ascii() == "y")
    if player.session.has_quit() { return }
    if key.lower_ascii() == "q" { expect player.is_asked() }
    if was_asked or player.is_asked() { expect player.app.game.night == before }

    player.wait(100ms)
    if player.is_asked() { expect player.app.game.night == before }
  }
}
