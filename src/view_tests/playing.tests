// Working the machine: driving, grabbing, cueing and crashing.
import ../game { Game }
import ../ticks { tick_length }
import ./player { Player, column_of, down, has_row, left, right, up }

// This is the example in README.md, so change the two together.
test "a first song goes as README.md says" {
  var player = Player.new(42)
  player.wait(tick_length)
  expect has_row(player.screen(), ["1 Mabel", " C ", "Cherry Cola Kiss"])

  for (key, shown) in [
    (right, "Space grabs C, Cherry Cola Kiss."),
    (" ", "╘C╛"),
    (left, "Space plays C next."),
    (" ", "C is cued, and plays when this song ends."),
    ("", "Mabel tips $1.00"),
  ] {
    player.press(key)
    while not player.screen().contains(shown) {
      expect player.app.game.night.minute() < 12
      player.wait(tick_length)
    }
  }

  screen = player.screen()
  expect has_row(screen, ["8:12 pm", "Silence 0.0s"]) and has_row(screen, ["1 Duke", " H "])
  expect screen.contains("╘A╛")
}

test "the night waits behind its instructions, and the key that opens it does nothing else" {
  var player = Player.before_opening()
  player.press(right)
  player.wait(5s)
  expect player.screen().contains("Night 1") and player.screen().contains("1. Fetch")

  player.press(each(" ", "\r"))
  expect player.app.game.night == Game.new(1).night and player.screen().contains("8:00 pm")
}

test "the arrows and the letters both work the motor" {
  (keys, motor) = each((left, "left"), ("a", "left"), (right, "right"), ("d", "right"))
  var player = Player.new()
  player.press(keys)
  expect player.app.game.night.jukebox.arm.motor.name == motor

  player.press(each(down, "s"))
  expect player.app.game.night.jukebox.arm.motor is :brake
}

test "Space, the up arrow and w all work the gripper" {
  var player = Player.new()
  player.press_at(player.slot_of(:nickel), each(" ", up, "w"))
  expect player.screen().contains("╘N╛")
}

test "the marker and the arm line up with the record that Space then grabs" {
  var player = Player.new()
  slot = player.app.game.night.jukebox.rack.slot_of(:nickel) else panic("it's in the rack")
  player.press_at(:slot(slot), down)
  screen = player.screen()
  expect column_of(screen, "▲") == column_of(screen, "▐N▌").map(column => column + 1)
  expect column_of(screen, "╘═╛") == column_of(screen, "▐N▌")

  player.press(" ")
  player.wait(1s)
  expect column_of(player.screen(), "╘N╛") == column_of(screen, "▐N▌")
  expect not player.screen().contains("▐N▌")
}

// On night 1, the first requests are Duke's for H and Mabel's for C.
test "playing the second request first pays its tip, and lowers the first one's" {
  var player = Player.new()
  player.wait(5s)
  expect has_row(player.screen(), ["1 Duke", " H ", "Hubcap Hop", "$1.00"])
  expect has_row(player.screen(), ["2 Mabel", " C ", "Cherry Cola Kiss", "$1.00"])

  player.fetch_and_play(:cherry_cola)
  player.wait(2s)
  expect has_row(player.screen(), ["♪ Cherry Cola Kiss", "Mabel tips $1.00"])
  expect has_row(player.screen(), ["Tips $1.00", "Wrong songs 0"])
  expect has_row(player.screen(), ["1 Duke", "1× $0.70"])
  expect player.screen().contains("File A in an empty slot.")
}

test "a cue stands through a second Space, a pause, a stray key and a small terminal" {
  var player = Player.with_cue()
  player.press(each(" ", "w", up, "pp", "p{left}{down} ", "xr\r"))
  player.session.resize((20, 10))
  player.wait(1s)
  player.session.resize((80, 24))
  expect player.screen().contains("C is cued")

  player.wait_for_song_to_end()
  expect has_row(player.screen(), ["♪ Cherry Cola Kiss", " 8.0s"])
  expect player.screen().contains("Silence 0.0s")
}

test "driving or braking calls off a cue, even if the arm stays at the turntable" {
  var player = Player.with_cue()
  player.press(each(down, "s", "a{down}", "d{down}"))
  expect player.screen().contains("Space plays C next.")

  player.wait_for_song_to_end()
  expect player.screen().contains("SILENCE!")
}

test "a wrong song is warned of, and then counted" {
  var player = Player.new()
  player.fetch_and_play(:one_shake)
  expect player.screen().contains("O is cued, but nobody has asked for it!")

  player.wait(10s)
  expect player.screen().contains("Nobody asked for this!")
  expect has_row(player.screen(), ["Tips $0.00", "Silence 0.0s", "Wrong songs 1"])
}

test "silence and a crash are both announced" {
  var player = Player.new()
  player.wait(14s)
  expect player.screen().contains("SILENCE!") and player.screen().contains("Silence 2.0s")

  player.press(left)
  player.wait(1s)
  expect player.screen().contains("CLANG!")
}

test "a jam lasts a second and a half, and a key that's pressed in it is forgotten" {
  var player = Player.new(42)
  player.press("a")
  while not player.screen().contains("CLANG!") { player.wait(tick_length) }
  player.press("d")
  player.wait(1500ms - tick_length)
  expect player.screen().contains("CLANG!")

  player.wait(tick_length)
  expect not player.screen().contains("CLANG!")

  player.wait(2s)
  expect player.app.game.night.jukebox.arm.parked_at() == :turntable
}
