// What the screen says during play.
import ../app { edit_game }
import ../autopilot { Erratic, Habits }
import ../customers { Roster }
import ../game { NightNumber }
import ../night { Night }
import ../rack { Rack }
import ../screens
import ../stage { Ink }
import ../ticks { tick_length }
import ./player { Player, down, has_row, left, right }

test "the song's time turns red for its last three seconds" {
  (time, shown, ink) = each((8900ms, "3.1s", Ink.green), (9s, "3.0s", Ink.red))
  var player = Player.new()
  player.wait(time)
  expect player.frame().runs()[1].any(run => run.text == shown and run.style == ink.bold())
}

test "the board says which regulars are in, and who is still to come" {
  var player = Player.new()
  player.skip_to(100 * 40)
  screen = player.screen()
  expect screen.contains("9:40 pm") and has_row(screen, ["Mabel  ♥ C  done asking"])
  expect has_row(screen, ["Hank   ♥ K  until 11:30"])
    and has_row(screen, ["Otis   ♥ P  due at 10:30"])
}

test "each place in a full line shows above its record, and a shared one has the earlier" {
  var player = Player.new(), night = Night.new(Rack.in_order(), Roster.usual())
  while night.minute() < 60 { night.tick() }
  night.ask(:mabel, :gravy_train)
  night.ask(:duke, :blue_plate)
  night.ask(:rosa, :gravy_train)
  night.ask(:trucker, :eggs_over_easy)
  night.ask(:nurse, :cherry_cola)
  night.ask(:sailor, :icebox)
  edit_game(edit player.app, (edit game) => { game.night = night })
  rows = player.screen().lines().map(line => "{line}")
  expect rows[3].starts_with("  ╭─────╮╭ 2  5 ─── 4 ─── 1 ─── 6 ───")
  expect rows[5].starts_with("  │((A))││▐B▌▐C▌▐D▌▐E▌▐F▌▐G▌▐H▌▐I▌▐J▌")
}

test "the hint follows a grab through, and says whose favorite is in the gripper" {
  var player = Player.new()
  player.drive_toward(player.slot_of(:pompadour))
  expect player.screen().contains("Space grabs P, Pompadour Stomp.")

  player.press(" ")
  expect player.screen().contains("Braking…")

  player.wait(1500ms)
  expect player.screen().contains("Space files P in this slot.")

  player.press_at(:turntable, down)
  expect player.screen().contains("File P close by, since Otis loves it.")
}

test "the hint doesn't offer Space while the gripper is still busy with a grab" {
  var player = Player.new()
  player.drive_toward(player.slot_of(:pompadour))
  player.press(" ")
  while player.app.game.night.jukebox.rack.gripper is none { player.wait(tick_length) }
  expect player.screen().contains("File P close by, since Otis loves it.")

  player.wait(300ms)
  expect player.screen().contains("Space files P in this slot.")
}

test "the marker isn't lit while the arm is jammed" {
  var player = Player.new()
  player.press_at(player.slot_of(:pompadour), " ")
  player.press(left)
  while not player.screen().contains("CLANG!") { player.wait(tick_length) }
  expect player.screen().contains("△") and not player.screen().contains("▲")

  player.wait(1500ms)
  expect player.screen().contains("▲")
}

// Looks every 23 ticks, which falls at each point of a second in turn.
test "all night long, the screen says what's really so" {
  habits = each(Habits.all)
  var player = Player.new(u32(Int(habits))), erratic = Erratic.new(habits, 1)
  while not player.app.game.night.is_closed() {
    if player.app.game.night.ticks % 23 == 0 {
      screen = player.screen()
      screens.check_diner(screen, player.app.game.night)
      screens.check_machine(screen, player.app.game.night)
      screens.check_guidance(screen, player.app.game.night)
      screens.check_colors(player.frame(), player.app.game.night)
    }

    player.hand_tick_to(edit erratic)
  }

  // The night has to reach the large figures that it's here to try.
  night = player.app.game.night
  expect match habits {
    :careful => night.requests.tips() > 2000
    :sloppy => night.requests.served.any(request => request.passed_over >= 5)
    :deaf => night.wrong_songs >= 10 and night.requests.waiting.size == 6
    :sleepy => night.silent_ticks > 100 * 40
  }
}

test "whatever is pressed, the screen shows each record in exactly one place" (
  presses: List<(u8, u8)>,
) {
  var player = Player.new()
  for (key, ticks) in presses.first_items(30) {
    player.press([left, right, down, " ", " ", "p"][key % 6])
    player.skip(ticks % 64)
    machine = player.screen().lines()[3..=10].join("")
    expect machine.bytes.filter(byte => byte.is_letter()).sorted() == "ABCDEFGHIJKLMNOPQR".bytes
  }
}

test "whatever is pressed, the screen says what's really so" (
  number: NightNumber,
  presses: List<(u8, u8)>,
) {
  var player = Player.new(number)
  for (key, ticks) in presses.first_items(30) {
    player.press([left, right, down, " ", " "][key % 5])
    player.skip(ticks % 64)
    screen = player.screen()
    screens.check_diner(screen, player.app.game.night)
    screens.check_machine(screen, player.app.game.night)
    screens.check_guidance(screen, player.app.game.night)
  }
}
