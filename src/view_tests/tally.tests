// Closing time, its tally, and the keys that leave it.
import ../autopilot { Erratic, Habits }
import ../customers { closing_minute }
import ../game { Game, NightNumber }
import ../rack { Slot }
import ../screens
import ../wording { money, seconds }
import ./player { Player, down, has_row, last_tick, left, right }

fn Player.empty_slot(self) -> Slot {
  Slot(@app.game.night.jukebox.rack.slots.find_where(held => held is none) else panic("five are"))
}

test "closing time shows the tally, and every record where it was left" {
  var player = Player.at_closing()
  screen = player.screen()
  night = player.app.game.night
  fine = night.silent_ticks.ceil_div(4)
  expect has_row(screen, ["Tips", money(night.requests.tips())])
  expect has_row(screen, ["Silence", seconds(night.silent_ticks), money(-fine)])
  expect has_row(screen, ["Wrong songs  0", "$0.00"])
  expect has_row(screen, ["Takings", money(night.requests.tips() - fine)])

  rack = night.jukebox.rack
  slots = rack.slots.map(held => if held is some(record) { "▐{record.letter}▌" } else { "   " })
  expect has_row(screen, ["{rack.turntable.letter}", "│{slots.join("")}│"])
  expect screen.contains("╘{rack.gripper?.letter else '═'}╛")
}

test "the closing tally is right however the night was played" (number: NightNumber) {
  var player = Player.new(number), erratic = Erratic.new(each(Habits.all), number)
  while player.app.game.night.ticks < last_tick { player.hand_tick_to(edit erratic) }
  player.wait_for_closing()
  screens.check_closing_tally(player.screen(), player.app.game.night)
  screens.check_machine(player.screen(), player.app.game.night)
}

// The songs are A, C, O, C and O, which last 48 s in all. Only the first C was asked for.
test "a night with three wrong songs is fined for each, and leaves a full line waiting" {
  var player = Player.with_cue()
  player.wait_for_song_to_end()
  player.wait(1s)
  player.press_at(:slot(player.empty_slot()), " ")
  player.fetch_and_play(:one_shake)
  for _ in 0..3 {
    player.press(" ")
    player.wait_for_song_to_end()
    player.wait(1s)
  }

  player.wait_for_closing()
  screen = player.screen()
  expect screen.contains("│  Tips                           $1.00  ││  ★☆☆☆☆  ")
  expect screen.contains("│  Silence      192.0s          -$19.20  │")
  expect screen.contains("│  Wrong songs  3                -$1.50  │")
  expect screen.contains("│  Takings                      -$19.70  │")
  expect screen.contains("│  Requests played                1  │")
  expect screen.contains("│  Left waiting                   6  │")
}

test "a night of one wrong song and then silence makes the boss buy a radio" {
  var player = Player.new(42)
  player.fetch_and_play(:blue_plate)
  expect player.screen().contains("B is cued, but nobody has asked for it!")

  player.wait_for_song_to_end()
  for minute in 32..closing_minute by 20 {
    player.skip_to(minute * 40)
    player.press("s")
  }

  player.wait_for_closing()
  tally = player.screen()
  expect has_row(tally, ["Tips", "$0.00", "★☆☆☆☆"])
  expect has_row(tally, ["Silence", "218.0s", "I'm buying a radio."])
  expect has_row(tally, ["Wrong songs  1"]) and has_row(tally, ["Takings", "-$22.30"])
}

test "the keys of play don't disturb the tally" {
  var player = Player.at_closing()
  tally = player.screen()
  player.press("wasd {left}{right}{down}")
  player.wait(1s)
  expect player.screen() == tally
}

test "after closing, r replays the night and Enter begins the next" {
  (key, number) = each(("r", 1), ("\r", 2))
  var player = Player.at_closing()
  player.press(key)
  player.wait(1s)
  expect player.app.game.night == Game.new(u32(number)).night
  expect player.screen().contains("Night {number}")

  player.press(" ")
  player.wait(1s)
  expect player.screen().contains("8:01 pm")
}
