// Capitals and function keys.
import io
import system { FakeDisk }
import ../app { Screen }
import ../game { Game }
import ../night { Night }
import ./player { Player, escape, left, question, right }

with Fs, Disk, FileInfo, FileControl = FakeDisk.new()

type Scene = opening | play | pause | question | tally | ledger | unsaved_question | too_small

fn Player.in_scene(scene: Scene) -> Player {
  io.remove("w")  // An earlier scene may have left it.
  var player = match scene {
    :opening => Player.before_opening(42)
    :play | :pause | :question | :tally | :too_small => Player.with_arm_moving()
    :ledger | :unsaved_question => Player.on_ledger()
  }

  match scene {
    :opening | :play => {}
    :pause => player.press("p")
    :question => player.press("q")
    :tally => player.wait_for_closing()
    :ledger => player.wait(1s)
    :unsaved_question => {
      io.save("w", "milk and eggs")
      player.leave_ledger()
      player.press("q")
      expect player.is_warned_of("the start of week 49")
    }
    :too_small => player.session.resize((79, 24))
  }

  player
}

// The arm is moving right, so that any key that works it shows.
fn Player.with_arm_moving() -> Player {
  var player = Player.new(42)
  player.press(right)
  player.wait(100ms)
  player
}

// What has come of some keys in a scene, a moment after they're pressed.
fn outcome(scene: Scene, keys: Str) -> (Bool, Screen, Bool, Night, Text) {
  var player = Player.in_scene(scene)
  player.press(keys)
  player.wait(100ms)
  screen = player.screen()
  (
    player.session.has_quit(),
    player.app.screen,
    player.app.is_asking,
    player.app.game.night,
    screen,
  )
}

test "a night can be played, paused and quit with Caps Lock on" {
  var player = Player.new(42)
  for (key, motor) in [("D", "right"), ("A", "left"), ("S", "brake")] {
    player.press(key)
    expect player.app.game.night.jukebox.arm.motor.name == motor
  }

  player.press_at(player.slot_of(:nickel), "W")
  expect player.screen().contains("╘N╛")

  for (key, shown) in [("P", "Paused"), ("P", "Requests"), ("Q", question), ("N", "Paused")] {
    player.press(key)
    expect player.screen().contains(shown) and not player.session.has_quit()
  }

  player.press("QY")
  expect player.session.has_quit()
}

test "on the closing tally, R brings the night back unopened and Q quits" {
  var player = Player.at_closing(42)
  player.press("R")
  player.wait(1s)
  expect player.app.game.night == Game.new(42).night
  expect player.screen().contains("Night 42") and player.screen().contains("Space open the diner")

  player = Player.at_closing(42)
  player.press("Q")
  expect player.session.has_quit()
}

test "on every screen, each capital does just what its small letter does" {
  (scene, letter) = (each(Scene.all), each("abcdefghijklmnopqrstuvwxyz".char_list()))

  // The arm is turned around first, or else d would have nothing to change.
  first = if letter == 'd' { left } else { "" }
  expect outcome(scene, "{first}{letter.upper_ascii()}") == outcome(scene, "{first}{letter}")
}

// These are F1 to F4 as xterm sends them, and F1 and F4 as Linux's console does.
test "on every screen, a function key does nothing, though it's sent with a capital in it" {
  (scene, key) = (each(Scene.all), each("OP", "OQ", "OR", "OS", "[[A", "[[D"))
  expect outcome(scene, "{escape}{key}") == outcome(scene, "")
}
