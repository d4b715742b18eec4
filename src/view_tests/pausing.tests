// What stops a night: p or Esc, a terminal that's too small, and 30 seconds without the player.
import system { FakeDisk }
import extra/tui { Key }
import ../saved_weeks { idle_week }
import ../week_file
import ./player { Player, column_of, down, has_row, left, right, up }

with Fs, Disk, FileInfo, FileControl = FakeDisk.new()

fn Player.is_paused_at(edit self, minute: Int) -> Bool {
  @screen().contains("Paused") and @app.game.night.ticks == minute * 40
}

test "a pause stops everything, and the night then carries on from there" {
  var player = Player.new()
  player.press(right)
  player.wait(1s)
  before = player.app.game.night

  player.press("p{left}")
  player.wait(30s)
  expect player.app.game.night == before and player.screen().contains("Paused")

  player.press("p")
  player.wait(1s)
  expect player.app.game.night.ticks == before.ticks + 40
}

test "p or Esc pauses, and Space, Enter or p carries on" {
  var player = Player.new()
  player.wait(1s)
  player.session.send_event(:key(each(Key.char('p'), Key.escape), :plain))
  expect player.screen().contains("Paused")

  player.press(each(" ", "\r", "p"))
  player.wait(1s)
  expect player.screen().contains("8:02 pm")
}

test "a pause before the first tick is a pause, since the diner has opened" {
  var player = Player.new()
  player.press("p")
  expect player.app.game.night.ticks == 0 and player.screen().contains("Paused")
}

test "the instructions explain cueing, and in a week the hollow heart, inside their card" {
  is_week = each(true, false)
  var player = if is_week { Player.in_new_week() } else { Player.before_opening(42) }
  player.press(each("", " p"))
  screen = player.screen()
  expect screen.contains("to cue the record") and screen.contains("calls the cue off.")
  expect has_row(screen, ["♡", "tomorrow"]) == is_week and screen.contains("♡") == is_week
  expect screen.lines()[13..22].all(line => line.starts_with("│ ") and line.ends_with(" │"))
}

test "the night stands still while the terminal is too small" {
  var player = Player.new()
  player.wait(1s)
  player.session.resize(each((79, 24), (80, 23), (20, 10)))
  expect player.screen().contains("The jukebox needs")
  player.wait(5s)
  expect player.app.game.night.ticks == 40

  player.session.resize((120, 40))
  expect column_of(player.screen(), "8:01 pm") == 22
  player.wait(1s)
  expect player.app.game.night.ticks == 80
}

test "a pause outlasts a terminal that's too small" {
  var player = Player.new()
  player.wait(1s)
  player.press("p")
  player.session.resize((20, 10))
  player.wait(1s)
  player.session.resize((80, 24))
  player.wait(1s)
  expect player.screen().contains("Paused") and player.app.game.night.ticks == 40
}

test "a night that's left alone pauses after 30 seconds, and isn't saved" {
  is_week = each(true, false)
  var player = if is_week { Player.in_new_week() } else { Player.before_opening(42) }
  player.press(" ")
  player.wait(30s)
  expect player.is_paused_at(30)

  player.session.advance(5m)
  player.wait(1s)
  expect player.is_paused_at(30)
  player.press(" ")
  expect player.screen().contains("8:30 pm") and player.screen().contains("Silence 18.0s")
  expect not player.app.game.night.jukebox.is_armed

  player.wait(31s)
  expect player.is_paused_at(60)
  if is_week { expect week_file.load("w") == idle_week(0) }
}

test "a key that brakes starts the 30 seconds again, and a stray key doesn't" {
  var player = Player.new(42)
  for key in ["s", "x"] {
    player.wait(20s)
    player.press(key)
  }

  player.wait(20s)
  expect player.is_paused_at(50)
}

test "each of the machine's keys starts the 30 seconds again, even in a jam" {
  var player = Player.new(42)
  player.press(left)
  player.wait(1s)
  expect player.screen().contains("CLANG!")
  player.press(each("a", "D", "s", "W", " ", left, right, down, up))
  player.wait(31s)
  expect player.is_paused_at(31)
}

test "carrying on starts the 30 seconds again, and a terminal that's too small only holds them" {
  (keys, minute) = each(("pp", 35), ("q\r", 35), ("qn ", 35), ("", 30))
  var player = Player.new(42)
  player.wait(5s)
  player.press(keys)
  player.wait(5s)
  player.session.resize((79, 24))
  player.press("s")
  player.wait(5s)
  player.session.resize((80, 24))
  expect player.screen().contains("8:10 pm")

  player.wait(31s)
  expect player.is_paused_at(minute)
}

test "a night closes if its 30 seconds end on the stroke of midnight or later" {
  (last_key, closes) = each((215 * 40, true), (210 * 40, true), (210 * 40 - 1, false))
  var player = Player.in_new_week()
  player.press(" ")
  player.skip_to(last_key)
  player.press("s")
  player.wait(31s)
  expect player.screen().contains(if closes { "CLOSING TIME" } else { "Paused" })
  expect week_file.load("w") == idle_week(Int(closes))
}
