import file_details
import io
import system { FakeDisk }
import extra/tui { Key }
import /test/sample_saves { unplayed_week }
import ./app { Screen, edit_game }
import ./autopilot { Erratic, Habits }
import ./customers { Roster, closing_minute }
import ./game { Game, NightNumber }
import ./night { Night, Takings }
import ./rack { Rack, Slot }
import ./saved_weeks { idle_week, save_idle_week }
import ./screens
import ./stage { Ink }
import ./ticks { tick_length }
import ./week { Day, Shift, Week }
import ./week_file
import ./wording { money, seconds }
import ./view_tests/player {
  Player, column_of, down, escape, has_row, last_tick, left, question, rack_42, rack_after_cueing,
  right, up,
}

with Fs, Disk, FileInfo, FileControl = FakeDisk.new()

test "the arrows and the letters both work the motor" {
  (keys, motor) = each((left, "left"), ("a", "left"), (right, "right"), ("d", "right"))
  var player = Player.new()
  player.press(keys)
  expect player.app.game.night.jukebox.arm.motor.name == motor

  player.press(each(down, "s"))
  expect player.app.game.night.jukebox.arm.motor is :brake
}

test "the marker and the arm line up with the record that Space then grabs" {
  var player = Player.new()
  slot = player.app.game.night.jukebox.rack.slot_of(:nickel) else panic("it's in the rack")
  player.press_at(:slot(slot), down)
  screen = player.screen()
  expect column_of(screen, "▲") == column_of(screen, "▐N▌").map(column => column + 1)
  expect column_of(screen, "╘═╛") == column_of(screen, "▐N▌")

  player.press(" ")
  player.wait(1s)
  expect column_of(player.screen(), "╘N╛") == column_of(screen, "▐N▌")
  expect not player.screen().contains("▐N▌")
}

test "Space, the up arrow and w all work the gripper" {
  var player = Player.new()
  player.press_at(player.slot_of(:nickel), each(" ", up, "w"))
  expect player.screen().contains("╘N╛")
}

// On night 1, the first requests are Duke's for H and Mabel's for C.
test "playing the second request first pays its tip, and lowers the first one's" {
  var player = Player.new()
  player.wait(5s)
  expect has_row(player.screen(), ["1 Duke", " H ", "Hubcap Hop", "$1.00"])
  expect has_row(player.screen(), ["2 Mabel", " C ", "Cherry Cola Kiss", "$1.00"])

  player.fetch_and_play(:cherry_cola)
  player.wait(2s)
  expect has_row(player.screen(), ["♪ Cherry Cola Kiss", "Mabel tips $1.00"])
  expect has_row(player.screen(), ["Tips $1.00", "Wrong songs 0"])
  expect has_row(player.screen(), ["1 Duke", "1× $0.70"])
  expect player.screen().contains("File A in an empty slot.")
}

test "a cue stands through a second Space, a pause, a stray key and a small terminal" {
  var player = Player.with_cue()
  player.press(each(" ", "w", up, "pp", "p{left}{down} ", "xr\r"))
  player.session.resize((20, 10))
  player.wait(1s)
  player.session.resize((80, 24))
  expect player.screen().contains("C is cued")

  player.wait_for_song_to_end()
  expect has_row(player.screen(), ["♪ Cherry Cola Kiss", " 8.0s"])
  expect player.screen().contains("Silence 0.0s")
}

test "driving or braking calls off a cue, even if the arm stays at the turntable" {
  var player = Player.with_cue()
  player.press(each(down, "s", "a{down}", "d{down}"))
  expect player.screen().contains("Space plays C next.")

  player.wait_for_song_to_end()
  expect player.screen().contains("SILENCE!")
}

test "a wrong song is warned of, and then counted" {
  var player = Player.new()
  player.fetch_and_play(:one_shake)
  expect player.screen().contains("O is cued, but nobody has asked for it!")

  player.wait(10s)
  expect player.screen().contains("Nobody asked for this!")
  expect has_row(player.screen(), ["Tips $0.00", "Silence 0.0s", "Wrong songs 1"])
}

test "the song's time turns red for its last three seconds" {
  (time, shown, ink) = each((8900ms, "3.1s", Ink.green), (9s, "3.0s", Ink.red))
  var player = Player.new()
  player.wait(time)
  expect player.frame().runs()[1].any(run => run.text == shown and run.style == ink.bold())
}

test "silence and a crash are both announced" {
  var player = Player.new()
  player.wait(14s)
  expect player.screen().contains("SILENCE!") and player.screen().contains("Silence 2.0s")

  player.press(left)
  player.wait(1s)
  expect player.screen().contains("CLANG!")
}

test "the board says which regulars are in, and who is still to come" {
  var player = Player.new()
  player.skip_to(100 * 40)
  screen = player.screen()
  expect screen.contains("9:40 pm") and has_row(screen, ["Mabel  ♥ C  done asking"])
  expect has_row(screen, ["Hank   ♥ K  until 11:30"])
    and has_row(screen, ["Otis   ♥ P  due at 10:30"])
}

// Looks every 23 ticks, which falls at each point of a second in turn.
test "all night long, the screen says what's really so" {
  habits = each(Habits.all)
  var player = Player.new(u32(Int(habits))), erratic = Erratic.new(habits, 1)
  while not player.app.game.night.is_closed() {
    if player.app.game.night.ticks % 23 == 0 {
      screen = player.screen()
      screens.check_diner(screen, player.app.game.night)
      screens.check_machine(screen, player.app.game.night)
      screens.check_guidance(screen, player.app.game.night)
      screens.check_colors(player.frame(), player.app.game.night)
    }

    player.hand_tick_to(edit erratic)
  }

  // The night has to reach the large figures that it's here to try.
  night = player.app.game.night
  expect match habits {
    :careful => night.requests.tips() > 2000
    :sloppy => night.requests.served.any(request => request.passed_over >= 5)
    :deaf => night.wrong_songs >= 10 and night.requests.waiting.size == 6
    :sleepy => night.silent_ticks > 100 * 40
  }
}

test "closing time shows the tally, and every record where it was left" {
  var player = Player.at_closing()
  screen = player.screen()
  night = player.app.game.night
  fine = night.silent_ticks.ceil_div(4)
  expect has_row(screen, ["Tips", money(night.requests.tips())])
  expect has_row(screen, ["Silence", seconds(night.silent_ticks), money(-fine)])
  expect has_row(screen, ["Wrong songs  0", "$0.00"])
  expect has_row(screen, ["Takings", money(night.requests.tips() - fine)])

  rack = night.jukebox.rack
  slots = rack.slots.map(held => if held is some(record) { "▐{record.letter}▌" } else { "   " })
  expect has_row(screen, ["{rack.turntable.letter}", "│{slots.join("")}│"])
  expect screen.contains("╘{rack.gripper?.letter else '═'}╛")
}

test "the closing tally is right however the night was played" (number: NightNumber) {
  var player = Player.new(number), erratic = Erratic.new(each(Habits.all), number)
  while player.app.game.night.ticks < last_tick { player.hand_tick_to(edit erratic) }
  player.wait_for_closing()
  screens.check_closing_tally(player.screen(), player.app.game.night)
  screens.check_machine(player.screen(), player.app.game.night)
}

// The songs are A, C, O, C and O, which last 48 s in all. Only the first C was asked for.
test "a night with three wrong songs is fined for each, and leaves a full line waiting" {
  var player = Player.with_cue()
  player.wait_for_song_to_end()
  player.wait(1s)
  player.press_at(:slot(player.empty_slot()), " ")
  player.fetch_and_play(:one_shake)
  for _ in 0..3 {
    player.press(" ")
    player.wait_for_song_to_end()
    player.wait(1s)
  }

  player.wait_for_closing()
  screen = player.screen()
  expect screen.contains("│  Tips                           $1.00  ││  ★☆☆☆☆  ")
  expect screen.contains("│  Silence      192.0s          -$19.20  │")
  expect screen.contains("│  Wrong songs  3                -$1.50  │")
  expect screen.contains("│  Takings                      -$19.70  │")
  expect screen.contains("│  Requests played                1  │")
  expect screen.contains("│  Left waiting                   6  │")
}

fn Player.empty_slot(self) -> Slot {
  Slot(@app.game.night.jukebox.rack.slots.find_where(held => held is none) else panic("five are"))
}

test "the keys of play don't disturb the tally" {
  var player = Player.at_closing()
  tally = player.screen()
  player.press("wasd {left}{right}{down}")
  player.wait(1s)
  expect player.screen() == tally
}

test "after closing, r replays the night and Enter begins the next" {
  (key, number) = each(("r", 1), ("\r", 2))
  var player = Player.at_closing()
  player.press(key)
  player.wait(1s)
  expect player.app.game.night == Game.new(u32(number)).night
  expect player.screen().contains("Night {number}")

  player.press(" ")
  player.wait(1s)
  expect player.screen().contains("8:01 pm")
}

test "the night waits behind its instructions, and the key that opens it does nothing else" {
  var player = Player.before_opening()
  player.press(right)
  player.wait(5s)
  expect player.screen().contains("Night 1") and player.screen().contains("1. Fetch")

  player.press(each(" ", "\r"))
  expect player.app.game.night == Game.new(1).night and player.screen().contains("8:00 pm")
}

test "a pause stops everything, and the night then carries on from there" {
  var player = Player.new()
  player.press(right)
  player.wait(1s)
  before = player.app.game.night

  player.press("p{left}")
  player.wait(30s)
  expect player.app.game.night == before and player.screen().contains("Paused")

  player.press("p")
  player.wait(1s)
  expect player.app.game.night.ticks == before.ticks + 40
}

test "p or Esc pauses, and Space, Enter or p carries on" {
  var player = Player.new()
  player.wait(1s)
  player.session.send_event(:key(each(Key.char('p'), Key.escape), :plain))
  expect player.screen().contains("Paused")

  player.press(each(" ", "\r", "p"))
  player.wait(1s)
  expect player.screen().contains("8:02 pm")
}

test "a pause before the first tick is a pause, since the diner has opened" {
  var player = Player.new()
  player.press("p")
  expect player.app.game.night.ticks == 0 and player.screen().contains("Paused")
}

test "the night stands still while the terminal is too small" {
  var player = Player.new()
  player.wait(1s)
  player.session.resize(each((79, 24), (80, 23), (20, 10)))
  expect player.screen().contains("The jukebox needs")
  player.wait(5s)
  expect player.app.game.night.ticks == 40

  player.session.resize((120, 40))
  expect column_of(player.screen(), "8:01 pm") == 22
  player.wait(1s)
  expect player.app.game.night.ticks == 80
}

test "a pause outlasts a terminal that's too small" {
  var player = Player.new()
  player.wait(1s)
  player.press("p")
  player.session.resize((20, 10))
  player.wait(1s)
  player.session.resize((80, 24))
  player.wait(1s)
  expect player.screen().contains("Paused") and player.app.game.night.ticks == 40
}

test "at any size, q asks if the night can be seen, and otherwise quits" (columns: u8, rows: u8) {
  var player = Player.new()
  player.session.resize((columns, rows))
  player.press("q")
  if columns >= 80 and rows >= 24 {
    expect player.is_asked()
    player.press("y")
  }

  expect player.session.has_quit()
}

test "the question names its keys, and leaves the rack and the arm in view" {
  var player = Player.with_cue()
  player.press(each("q", "pq", "{escape}q"))
  expect player.is_asked()

  screen = player.screen()
  screens.check_machine(screen, player.app.game.night)
  expect has_row(screen, [" y ", "Quit"]) and has_row(screen, ["Space, Enter or p", "Carry on"])
  expect has_row(screen, ["n or Esc", "pause"])
}

test "the question stops a moving arm, ignores other keys, and then lets the arm go on" {
  var player = Player.new(42)
  player.press("d")
  player.wait(500ms)
  var undisturbed = copy player.app.game
  player.press("q")
  asked = player.screen()
  player.wait(3s)
  expect player.is_asked() and player.screen() == asked

  for key in ["q", "a", "s", "w", "d", "r", "x", "\t", left, right, down, up] {
    player.press(key)
    expect player.is_asked() and player.screen() == asked
  }

  player.press(each(" ", "\r", "p"))
  expect player.app.game.night == undisturbed.night and player.screen().contains("►")

  // It's the same night from here on, down to who asks for what.
  player.wait(10s)
  for _ in 0..400 { undisturbed.tick() }
  expect player.app.game.night == undisturbed.night
}

test "a jam, or a Space that hasn't acted yet, is still there after the question" {
  (first, time, then, hint) = each(("a", 1s, "", "CLANG!"), ("d", 500ms, " ", "Braking…"))
  var player = Player.new(42)
  player.press(first)
  player.wait(time)
  player.press(then)
  before = player.app.game.night

  player.press("q")
  player.wait(3s)
  player.press(each(" ", "n "))
  expect player.app.game.night == before and player.screen().contains(hint)
}

test "a cue outlasts the question, and follows the song with no gap" {
  var player = Player.with_cue(42)
  player.press("q")
  player.wait(15s)
  player.press("\r")
  expect player.screen().contains("C is cued")

  player.wait_for_song_to_end()
  expect has_row(player.screen(), ["♪ Cherry Cola Kiss", "Mabel tips $1.00"])
  expect player.screen().contains("Silence 0.0s")
}

test "y quits at the question, and does nothing in play" {
  var player = Player.new(42)
  player.press("y")
  player.wait(1s)
  expect not player.session.has_quit() and player.app.game.night.ticks == 40

  player.press("qy")
  expect player.session.has_quit()
}

test "n or Esc leaves the night paused, where y does nothing" {
  var player = Player.new(42)
  for answer in ["n", escape] {
    player.press("q")
    expect player.is_asked()

    player.press(answer)
    paused = player.screen()
    expect paused.contains("Paused") and paused.contains("1. Fetch") and not player.is_asked()

    player.press("y")
    player.wait(1s)
    expect player.screen() == paused and not player.session.has_quit()
  }

  player.press(" ")
  player.wait(1s)
  expect player.screen().contains("8:01 pm")
}

test "q quits at once where there's nothing to lose, and y and n do nothing there" {
  var player = if each(true, false) { Player.before_opening(42) } else { Player.at_closing(42) }
  before = player.screen()
  player.press("yn")
  expect player.screen() == before and not player.session.has_quit()

  player.press("q")
  expect player.session.has_quit()
}

test "q asks on the last tick of a night, and not before the next night opens" {
  var player = Player.new(42)
  player.skip_to(last_tick)
  player.press("q")
  player.wait(1s)
  expect player.is_asked()

  player.press(" ")
  player.wait(tick_length)
  player.press("{each("r", "\r")}q")
  expect player.session.has_quit()
}

test "in a terminal that's too small, the question waits and q quits" {
  small = each((79, 24), (80, 23), (0, 0))
  var player = Player.new(42)
  player.press("q")
  (asked, before) = (player.screen(), player.app.game.night)

  player.session.resize(small)
  player.press(each("y ", "n", "p", "\r", escape))
  player.wait(1s)
  player.session.resize((80, 24))
  expect player.is_asked() and player.screen() == asked and player.app.game.night == before

  player.session.resize(small)
  player.press("q")
  expect player.session.has_quit()
}

test "a night can be played, paused and quit with Caps Lock on" {
  var player = Player.new(42)
  for (key, motor) in [("D", "right"), ("A", "left"), ("S", "brake")] {
    player.press(key)
    expect player.app.game.night.jukebox.arm.motor.name == motor
  }

  player.press_at(player.slot_of(:nickel), "W")
  expect player.screen().contains("╘N╛")

  for (key, shown) in [("P", "Paused"), ("P", "Requests"), ("Q", question), ("N", "Paused")] {
    player.press(key)
    expect player.screen().contains(shown) and not player.session.has_quit()
  }

  player.press("QY")
  expect player.session.has_quit()
}

test "on the closing tally, R brings the night back unopened and Q quits" {
  var player = Player.at_closing(42)
  player.press("R")
  player.wait(1s)
  expect player.app.game.night == Game.new(42).night
  expect player.screen().contains("Night 42") and player.screen().contains("Space open the diner")

  player = Player.at_closing(42)
  player.press("Q")
  expect player.session.has_quit()
}

type Scene = opening | play | pause | question | tally | ledger | unsaved_question | too_small

fn Player.in_scene(scene: Scene) -> Player {
  io.remove("w")  // An earlier scene may have left it.
  var player = match scene {
    :opening => Player.before_opening(42)
    :play | :pause | :question | :tally | :too_small => Player.with_arm_moving()
    :ledger | :unsaved_question => Player.on_ledger()
  }

  match scene {
    :opening | :play => {}
    :pause => player.press("p")
    :question => player.press("q")
    :tally => player.wait_for_closing()
    :ledger => player.wait(1s)
    :unsaved_question => {
      io.save("w", "milk and eggs")
      player.leave_ledger()
      player.press("q")
      expect player.is_warned_of("the start of week 49")
    }
    :too_small => player.session.resize((79, 24))
  }

  player
}

// The arm is moving right, so that any key that works it shows.
fn Player.with_arm_moving() -> Player {
  var player = Player.new(42)
  player.press(right)
  player.wait(100ms)
  player
}

// What has come of some keys in a scene, a moment after they're pressed.
fn outcome(scene: Scene, keys: Str) -> (Bool, Screen, Bool, Night, Text) {
  var player = Player.in_scene(scene)
  player.press(keys)
  player.wait(100ms)
  screen = player.screen()
  (
    player.session.has_quit(),
    player.app.screen,
    player.app.is_asking,
    player.app.game.night,
    screen,
  )
}

test "on every screen, each capital does just what its small letter does" {
  (scene, letter) = (each(Scene.all), each("abcdefghijklmnopqrstuvwxyz".char_list()))

  // The arm is turned around first, or else d would have nothing to change.
  first = if letter == 'd' { left } else { "" }
  expect outcome(scene, "{first}{letter.upper_ascii()}") == outcome(scene, "{first}{letter}")
}

// These are F1 to F4 as xterm sends them, and F1 and F4 as Linux's console does.
test "on every screen, a function key does nothing, though it's sent with a capital in it" {
  (scene, key) = (each(Scene.all), each("OP", "OQ", "OR", "OS", "[[A", "[[D"))
  expect outcome(scene, "{escape}{key}") == outcome(scene, "")
}

// This goes by what's on the screen, which the claims say nothing about.
test "whatever is pressed, only a y at the question that's showing ends a night" (
  presses: List<(u8, Bool)>,
) {
  var player = Player.new(42)
  for (choice, is_stray) in presses.first_items(60) {
    likely = ["q", "Q", "y", "Y", "n", "N", "p", "P", " ", "\r", escape, "a", "D", "w"]
    key = if is_stray { "{Char(choice % 128)}" } else { "{likely[choice % likely.size]}" }
    if key == "\x03" { return }  // Ctrl-C ends it at any time.

    (was_asked, before) = (player.is_asked(), copy player.app.game.night)
    player.press(key)
    expect player.session.has_quit() == (was_asked and key.lower_ascii() == "y")
    if player.session.has_quit() { return }
    if key.lower_ascii() == "q" { expect player.is_asked() }
    if was_asked or player.is_asked() { expect player.app.game.night == before }

    player.wait(100ms)
    if player.is_asked() { expect player.app.game.night == before }
  }
}

test "whatever is pressed, the screen shows each record in exactly one place" (
  presses: List<(u8, u8)>,
) {
  var player = Player.new()
  for (key, ticks) in presses.first_items(30) {
    player.press([left, right, down, " ", " ", "p"][key % 6])
    player.skip(ticks % 64)
    machine = player.screen().lines()[3..=10].join("")
    expect machine.bytes.filter(byte => byte.is_letter()).sorted() == "ABCDEFGHIJKLMNOPQR".bytes
  }
}

test "whatever is pressed, the screen says what's really so" (
  number: NightNumber,
  presses: List<(u8, u8)>,
) {
  var player = Player.new(number)
  for (key, ticks) in presses.first_items(30) {
    player.press([left, right, down, " ", " "][key % 5])
    player.skip(ticks % 64)
    screen = player.screen()
    screens.check_diner(screen, player.app.game.night)
    screens.check_machine(screen, player.app.game.night)
    screens.check_guidance(screen, player.app.game.night)
  }
}

test "each place in a full line shows above its record, and a shared one has the earlier" {
  var player = Player.new(), night = Night.new(Rack.in_order(), Roster.usual())
  while night.minute() < 60 { night.tick() }
  night.ask(:mabel, :gravy_train)
  night.ask(:duke, :blue_plate)
  night.ask(:rosa, :gravy_train)
  night.ask(:trucker, :eggs_over_easy)
  night.ask(:nurse, :cherry_cola)
  night.ask(:sailor, :icebox)
  edit_game(edit player.app, (edit game) => { game.night = night })
  rows = player.screen().lines().map(line => "{line}")
  expect rows[3].starts_with("  ╭─────╮╭ 2  5 ─── 4 ─── 1 ─── 6 ───")
  expect rows[5].starts_with("  │((A))││▐B▌▐C▌▐D▌▐E▌▐F▌▐G▌▐H▌▐I▌▐J▌")
}

test "the hint follows a grab through, and says whose favorite is in the gripper" {
  var player = Player.new()
  player.drive_toward(player.slot_of(:pompadour))
  expect player.screen().contains("Space grabs P, Pompadour Stomp.")

  player.press(" ")
  expect player.screen().contains("Braking…")

  player.wait(1500ms)
  expect player.screen().contains("Space files P in this slot.")

  player.press_at(:turntable, down)
  expect player.screen().contains("File P close by, since Otis loves it.")
}

test "the hint doesn't offer Space while the gripper is still busy with a grab" {
  var player = Player.new()
  player.drive_toward(player.slot_of(:pompadour))
  player.press(" ")
  while player.app.game.night.jukebox.rack.gripper is none { player.wait(tick_length) }
  expect player.screen().contains("File P close by, since Otis loves it.")

  player.wait(300ms)
  expect player.screen().contains("Space files P in this slot.")
}

test "the marker isn't lit while the arm is jammed" {
  var player = Player.new()
  player.press_at(player.slot_of(:pompadour), " ")
  player.press(left)
  while not player.screen().contains("CLANG!") { player.wait(tick_length) }
  expect player.screen().contains("△") and not player.screen().contains("▲")

  player.wait(1500ms)
  expect player.screen().contains("▲")
}

// Is on the tally of week 42's Monday, having played one record.
fn Player.after_monday() -> Player {
  var player = Player.in_new_week()
  player.press(" ")
  player.cue_for_mabel()
  player.wait_for_closing()
  player
}

test "the same keys make Monday the same night as its number does" {
  var monday = Player.in_new_week(), single = Player.before_opening(42)
  expect monday.is_waiting_for("Monday of week 42", "$0.00") and monday.rack() == rack_42
  for keys in [" ", "d", " ", "a", " ", "p", "p", "d", "s"] {
    monday.press(keys)
    single.press(keys)
    monday.wait(2s)
    single.wait(2s)
  }

  expect monday.screen().contains("Monday") and not single.screen().contains("Monday")
  monday.wait_for_closing()
  single.wait_for_closing()
  expect monday.app.game.night == single.app.game.night
}

test "Tuesday opens with Monday's rack, and adds to its takings" {
  var player = Player.after_monday()
  tally = player.screen()
  expect tally.contains("CLOSING TIME, MONDAY") and tally.contains("Week so far -$21.00")
  expect has_row(tally, ["Tips", "$1.00"]) and has_row(tally, ["Silence", "220.0s"])
  expect has_row(tally, ["Takings", "-$21.00"])

  player.press("\r")
  player.wait(1s)
  expect player.is_waiting_for("Tuesday", "-$21.00") and player.rack() == rack_after_cueing

  player.press(" ")
  expect has_row(player.screen(), ["♪ Cherry Cola Kiss", " 8.0s"])
  expect player.screen().contains("Tuesday")

  player.wait_for_closing()
  expect has_row(player.screen(), ["Wrong songs  0"]) and player.rack() == rack_after_cueing
  expect has_row(player.screen(), ["Takings", "-$23.20"])
  expect has_row(player.screen(), ["Tuesday", "Week so far -$44.20"])
}

test "a jam, a moving arm, a cue or a waiting Space at midnight isn't carried over" {
  (first, then) = each(("a", ""), ("d", ""), (" ", ""), ("d", " "))
  var player = Player.in_new_week()
  player.press(" ")
  player.cue_for_mabel()
  player.skip_to(239 * 40)
  player.press(first)
  player.wait(900ms)
  player.press(then)
  player.wait_for_closing()
  midnight = player.rack()

  player.press("\r ")
  player.wait(15s)
  expect player.rack() == midnight and player.app.game.night.travel == 0
  expect player.app.game.night.jukebox.arm.parked_at() == :turntable
}

test "coming back from the tally gives the same Tuesday, and leaving it loses only that night" {
  var player = Player.after_monday(), back = Player.coming_back()
  player.press("\r")
  expect back.screen() == player.screen()

  player.press(" ")
  back.press(" ")
  player.wait(10s)
  back.wait(10s)
  expect back.app.game.night == player.app.game.night
  expect back.app.game.night.requests.waiting.size == 2

  back.press_at(:slot(0), " ")
  expect back.rack() == "C ABPKFRHGDQEJ.LNM...OI. ═"
  back.press("qy")
  expect back.session.has_quit()

  back = Player.coming_back()
  expect back.is_waiting_for("Tuesday", "-$21.00") and back.rack() == rack_after_cueing
}

test "a replay replaces the day when it closes, and not before" {
  var player = Player.after_monday(), tuesday = Player.coming_back()
  player.press("r")
  expect player.is_waiting_for("Monday", "-$21.00") and player.rack() == rack_42
  expect player.screen().contains("Monday, again")

  player.press(" ")
  player.wait(1s)
  var back = Player.coming_back()
  expect back.screen() == tuesday.screen() and back.rack() == rack_after_cueing

  player.wait_for_closing()
  expect has_row(player.screen(), ["Takings", "-$22.80"])
  expect player.screen().contains("Week so far -$22.80")

  player.press("\r")
  back = Player.coming_back()
  expect player.is_waiting_for("Tuesday", "-$22.80") and player.rack() == rack_42
  expect player.app.game.night.roster == tuesday.app.game.night.roster
  expect back.screen() == player.screen()
}

fn Player.idle_to_ledger(edit self) {
  for day in Day.all {
    expect @screen().contains("{day.called} of week")
    @idle()
    @press("\r")
  }
}

test "Sunday is followed by the ledger, and that by a week with the same rack" {
  var player = Player.in_new_week()
  player.idle_to_ledger()
  player.wait(1s)
  ledger = player.screen()
  for day in Day.all { expect has_row(ledger, [day.called, "★☆☆☆☆", "-$22.80"]) }
  expect has_row(ledger, ["Total", "-$159.60"]) and not ledger.contains("best")
  expect has_row(ledger, ["Enter", "the rack is kept", "q quit"])

  player.press("r pyn{escape}")
  player.wait(1s)
  expect player.screen() == ledger
  player.press("q")
  expect player.session.has_quit()

  player = Player.coming_back()
  player.wait(1s)
  expect player.screen() == ledger
  player.press("\r")
  var back = Player.coming_back()
  expect player.is_waiting_for("Monday of week 49", "$0.00") and back.screen() == player.screen()
  expect player.rack() == rack_42
  expect player.app.game.night
    == Night.new(Game.new(42).night.jukebox.rack, Game.new(49).night.roster)

  player.idle_to_ledger()
  expect has_row(player.screen(), ["Earlier best", "-$159.60"])
}

// Is on the tally of week 42's Sunday, having played one record all week.
fn Player.after_sunday() -> Player {
  var player = Player.before_sunday()
  player.press(" ")
  player.cue_for_mabel()
  player.wait_for_closing()
  player
}

test "Sunday's turntable and gripper are kept week after week, and its takings aren't" {
  var player = Player.after_sunday()
  total = 6 * -2280 + player.app.game.night.takings()
  player.press("\r")
  player.leave_ledger()
  expect player.is_waiting_for("Monday of week 49", "$0.00") and player.rack() == rack_after_cueing

  for at, day in Day.all {
    player.press(" ")
    expect has_row(player.screen(), ["♪ Cherry Cola Kiss", " 8.0s"])
    player.wait_for_closing()
    tally = player.screen()
    expect has_row(tally, ["Wrong songs  0"]) and has_row(tally, ["Takings", "-$23.20"])
    expect has_row(tally, [day.called, "Week so far {money(-2320 * (at + 1))}"])
    expect player.rack() == rack_after_cueing
    player.press("\r")
  }

  expect has_row(player.screen(), ["Total", "-$162.40"])
  expect has_row(player.screen(), ["Earlier best", money(total)])
  player.leave_ledger()
  expect player.is_waiting_for("Monday of week 56", "$0.00") and player.rack() == rack_after_cueing
}

test "the rack that's kept is the one that Sunday's replay left" {
  var player = Player.after_sunday()
  player.press("r")
  player.idle()
  player.press("\r")
  player.leave_ledger()
  expect player.is_waiting_for("Monday of week 49", "$0.00") and player.rack() == rack_42
}

test "the kept rack outlasts quitting, and Monday's replay starts from it" {
  _ = Player.after_sunday()
  var player = Player.coming_back()
  player.leave_ledger()
  player = Player.coming_back()
  expect player.is_waiting_for("Monday of week 49", "$0.00") and player.rack() == rack_after_cueing

  player.press(" ")
  player.press_at(:slot(0), " ")
  player.wait_for_closing()
  expect player.rack() == "C ABPKFRHGDQEJ.LNM...OI. ═"
  player.press("r")
  expect player.screen().contains("Monday, again") and player.rack() == rack_after_cueing
}

const rack_49 = "A L.H.EFQCBMI.NDRJ.O.KGP ═"

test "a file's first week and a single night still have their number's rack" {
  var first = Player.in_new_week(49), single = Player.before_opening(49), next = Player.new(48)
  next.press_at(next.slot_of(:cherry_cola), " ")
  next.wait_for_closing()
  next.press("\r")
  expect first.rack() == rack_49 and single.rack() == rack_49 and next.rack() == rack_49
}

test "a later week that was begun before racks were kept still has its number's rack" {
  io.save("w", unplayed_week(49, earlier_best: "-15960"))
  var player = Player.coming_back()
  expect player.is_waiting_for("Monday of week 49", "$0.00")
  expect player.app.game.night == Game.new(49).night

  player.idle()
  player.press("r")
  expect player.rack() == rack_49
}

test "the ledger gives each day its own takings and stars" {
  takings: List<Takings> = [-2380, 799, 800, 1600, 2300, 2800, 12_345]
  shifts = takings.map(taken => Shift { takings: taken, rack: Rack.in_order() })
  week_file.create("w", Week { number: 4_294_967_295, earlier_best: 14_000, shifts })
  var player = Player.coming_back()
  screen = player.screen()
  expect screen.contains("THE END OF WEEK 4294967295")
  for row in [
    "Monday           ★☆☆☆☆         -$23.80",
    "Tuesday          ★☆☆☆☆           $7.99",
    "Wednesday        ★★☆☆☆           $8.00",
    "Thursday         ★★★☆☆          $16.00",
    "Friday           ★★★★☆          $23.00",
    "Saturday         ★★★★★          $28.00",
    "Sunday           ★★★★★         $123.45",
    "Total                          $182.64",
    "Earlier best                   $140.00",
  ] {
    expect screen.contains(row)
  }
}

test "outside a week, nothing is saved" {
  var player = Player.before_opening(42)
  player.idle()
  player.press(each("r", "\r"))
  expect Fs.changes_tried == 0
}

// Is on the tally of a Monday that couldn't be saved, since diner had been renamed to elsewhere.
fn Player.with_folder_away() -> Player {
  io.make_folders("diner")
  save_idle_week("diner/w", days: 0)
  var player = Player.coming_back("diner/w")
  io.rename("diner", "elsewhere")
  player.idle()
  expect player.screen().contains("Not saved") and not io.exists("diner")
  player
}

test "a save fails while the folder is away, and the next one catches up" {
  var player = Player.with_folder_away()
  tally = player.screen()

  player.press("q")
  expect player.is_warned_of("Monday")
  player.press("n")
  expect player.screen() == tally

  io.rename("elsewhere", "diner")
  player.press("\r")
  player.idle()
  expect not player.screen().contains("Not saved")
  player.press("q")
  expect player.session.has_quit()

  player = Player.coming_back("diner/w")
  expect player.is_waiting_for("Wednesday", "-$45.60")
}

test "once the folder is back, the q or y that quits saves the day first" {
  (first, columns, last) = each(
    ("", 80, "q"),
    ("", 79, "q"),
    ("q", 80, "y"),
    ("q", 79, "q"),
    ("\r", 80, "Q"),
    ("\r q", 80, "Y"),
    ("r ", 79, "q"),
  )

  var player = Player.with_folder_away()
  player.press(first)
  io.rename("elsewhere", "diner")
  player.session.resize((columns, 24))
  player.press(last)
  expect player.session.has_quit()

  player = Player.coming_back("diner/w")
  expect player.is_waiting_for("Tuesday", "-$22.80")
}

test "once the folder is back, q in the next night saves the last, and asks only about this one" {
  var player = Player.with_folder_away()
  player.press("\r ")
  player.wait(10s)
  io.rename("elsewhere", "diner")
  before = player.app.game.night
  player.press(each("q", "pq"))
  expect player.is_asked() and not player.screen().contains("saved")
  expect week_file.load("diner/w") == idle_week(1)

  player.press(" ")
  expect player.app.game.night == before and player.screen().contains("8:10 pm")
}

// Has saved these many days, and then the disk fills.
fn Player.with_full_disk(days: Size, number: NightNumber = 42) -> Player {
  player = Player.after_idle_days(days, number)
  Fs.free_bytes = 0
  player
}

test "between nights, q asks what a failed save would lose, and only y quits" {
  (keys, leaves_ledger, loss) = each(
    ("", false, "Sunday"),
    ("r", false, "Sunday"),
    ("\r", false, "Sunday"),
    ("\r", true, "Sunday in week 42 and the start of week 49"),
  )

  var player = Player.with_full_disk(6)
  player.idle()
  player.press(keys)
  if leaves_ledger { player.leave_ledger() }
  before = player.screen()
  expect before.contains("Not saved")

  for answer in ["n", "N", escape, " ", "\r", "p"] {
    player.press("qQrads{left}")
    player.wait(100ms)
    expect player.is_warned_of(loss) and has_row(player.screen(), [" y ", "Quit"])

    player.press("{answer}y")
    player.wait(100ms)
    expect player.screen() == before and not player.session.has_quit()
  }

  player.press(each("qy", "QY"))
  expect player.session.has_quit()
}

test "in the night, the warning stays up, and the question adds what isn't saved" {
  var player = Player.with_full_disk(0)
  for loss in ["Monday", "Monday and Tuesday", "Monday to Wednesday"] {
    player.idle()
    player.press("\r ")
    expect player.screen().contains("Not saved") and player.screen().contains("Requests")
    player.press("q")
    expect player.is_asked() and player.screen().contains("  {loss}  ")
    screens.check_machine(player.screen(), player.app.game.night)

    player.press("n")
    expect player.screen().contains("Not saved") and player.screen().contains("Paused")
  }

  player.press("qy")
  expect player.session.has_quit()
}

test "the longest loss fits in the question" {
  var player = Player.with_full_disk(2, number: 4_294_967_288)
  Fs.free_bytes = 1_000_000
  player.idle()
  Fs.free_bytes = 0
  player.press("r")
  for _ in 0..5 {
    player.idle()
    player.press("\r")
  }

  player.leave_ledger()
  player.press("q")
  expect player.is_warned_of(
    "Wednesday's replay in week 4294967288 to the start of week 4294967295"
  )
}

test "in a terminal that's too small, the warning waits, and q quits though a save has failed" {
  var player = Player.with_full_disk(0)
  player.idle()
  player.press("q")
  player.session.resize((79, 24))
  player.press(each("y", "n", "\r"))
  expect player.screen().contains("Not saved: Monday.")
  player.session.resize((80, 24))
  expect player.is_warned_of("Monday")

  player.session.resize((79, 24))
  player.press("q")
  expect player.session.has_quit()
}

fn Player.hollow_hearts(edit self) -> Int { @screen().lines()[4].count("♡") }

test "tomorrow's favorites are marked from 11:00 pm" {
  var player = Player.in_new_week()
  player.press(" ")
  player.skip_to(3 * 60 * 40 - 1)
  expect player.screen().contains("10:59 pm") and not player.screen().contains("♡")

  player.wait(tick_length)
  at_eleven = player.screen()
  expect at_eleven.contains("11:00 pm") and player.hollow_hearts() >= 2
  night = copy player.app.game.night

  player.wait_for_closing()
  expect player.hollow_hearts() == 2

  player.press("\r ")
  screens.check_machine(at_eleven, night, player.app.game.night.roster.favorites)
  board = player.screen()
  monday = ["Mabel  ♥ C", "Duke   ♥ H", "Rosa   ♥ M", "Hank   ♥ K", "Peggy  ♥ J", "Otis   ♥ P"]
  expect monday.count(loves => board.contains(loves)) == 4
  expect Set.of(player.app.game.night.roster.favorites).size == 6
}

// The letters of the filed records that have this mark.
fn Player.marked_with(edit self, heart: Char) -> List<Char> {
  rows = @screen().lines().map(line => line.char_list())
  List
    .filled_by(22, slot => 11 + 3 * slot)
    .filter(column => rows[4][column] == heart)
    .map(column => rows[5][column])
}

fn Player.check_mondays_hearts(edit self) {
  (full, hollow) = (@marked_with('♥'), @marked_with('♡'))
  monday = "CHMKJP".char_list()
  expect monday.all(letter => full.has(letter) or hollow.has(letter))
  expect not hollow.is_empty() and hollow.all(letter => monday.has(letter))
}

test "on Sunday, Monday's favorites are marked from 11:00 pm" {
  var player = Player.before_sunday()
  player.press(" ")
  player.skip_to(3 * 60 * 40 - 1)
  expect player.screen().contains("10:59 pm") and not player.screen().contains("♡")

  player.wait(tick_length)
  expect player.screen().contains("11:00 pm")
  player.check_mondays_hearts()

  player.wait_for_closing()
  player.check_mondays_hearts()
}

// Looks every 97 ticks, and checks each night's hearts once the next night has shown its favorites.
test "all week long, the screen says what's really so" {
  habits = each(Habits.all)
  var player = Player.in_new_week(u32(Int(habits))), sum = 0
  for day in Day.all {
    player.press(" ")
    var erratic = Erratic.new(habits, u64(Int(day))), seen = List<(Text, Night)>()
    while player.app.game.night.ticks < last_tick {
      if player.app.game.night.ticks % 97 == 0 {
        screen = player.screen()
        screens.check_diner(screen, player.app.game.night)
        screens.check_guidance(screen, player.app.game.night)
        screens.check_colors(player.frame(), player.app.game.night)
        expect has_row(screen, [day.called, "Week so far {money(sum)}"])
        seen.push((screen, player.app.game.night))
      }

      player.hand_tick_to(edit erratic)
    }

    player.wait_for_closing()
    tally = player.screen()
    sum += player.app.game.night.takings()
    screens.check_closing_tally(tally, player.app.game.night)
    expect has_row(tally, [day.called, "Week so far {money(sum)}"])
    seen.push((tally, player.app.game.night))

    player.press("\r")
    if day == :sunday {
      expect has_row(player.screen(), ["Total", money(sum)])
      player.leave_ledger()
    }

    tomorrow = player.app.game.night
    expect tomorrow.jukebox.rack == seen.last()?.1.jukebox.rack
    for (screen, night) in seen {
      screens.check_machine(screen, night, tomorrow.roster.favorites)
    }
  }
}

test "the instructions explain cueing, and in a week the hollow heart, inside their card" {
  is_week = each(true, false)
  var player = if is_week { Player.in_new_week() } else { Player.before_opening(42) }
  player.press(each("", " p"))
  screen = player.screen()
  expect screen.contains("to cue the record") and screen.contains("calls the cue off.")
  expect has_row(screen, ["♡", "tomorrow"]) == is_week and screen.contains("♡") == is_week
  expect screen.lines()[13..22].all(line => line.starts_with("│ ") and line.ends_with(" │"))
}

test "a save fails, and leaves alone a list that has taken the file's name" {
  var player = Player.on_ledger()
  is_link = each(false, true)
  io.remove("w")
  if is_link { file_details.make_symlink("list", "w") }
  io.save("w", "milk and eggs")
  player.leave_ledger()
  expect io.read_text("w") == "milk and eggs"
  expect player.is_waiting_for("Monday of week 49", "$0.00")
  expect player.screen().contains("Not saved")
  if is_link { expect file_details.link_target("w") == "list".bytes }

  player.press("q")
  expect player.is_warned_of("the start of week 49")
  player.press("n")
  expect player.is_waiting_for("Monday of week 49", "$0.00")
  expect io.read_text("w") == "milk and eggs"

  io.remove("w")
  player.press("q")
  expect player.session.has_quit()
  player = Player.coming_back()
  expect player.is_waiting_for("Monday of week 49", "$0.00") and player.rack() == rack_42
}

test "a save replaces another game's, and makes a missing file again" {
  var player = Player.on_ledger()
  io.remove("w")
  if each(false, true) { week_file.create("w", Week { number: 70 }) }
  player.leave_ledger()
  expect week_file.load("w") == idle_week(7).next() and not player.screen().contains("Not saved")
}

test "a doubled Enter on Sunday's tally doesn't skip the ledger" {
  var player = Player.before_sunday()
  player.idle()
  for time in [100ms, 400ms, 5s] {
    player.press("\r")
    player.wait(time)
  }

  expect player.is_on_ledger() and has_row(player.screen(), ["Total", "-$159.60"])
  expect week_file.load("w") == idle_week(7)

  player.press("\r")
  expect player.is_waiting_for("Monday of week 49", "$0.00")
}

test "half a second after starting on the ledger, Enter is ignored and q quits" {
  var player = Player.on_ledger()
  player.wait(500ms)
  player.press("\r")
  expect player.is_on_ledger() and has_row(player.screen(), ["q quit"])

  player.press("q")
  expect player.session.has_quit() and week_file.load("w") == idle_week(7)
}

type LedgerStep = enter | ask | go_back | stray_key | resize(is_small: Bool) | wait(FewTicks)
type FewTicks = Int where 0 <= it <= 60

// This goes by what's on the screen, which the claims say nothing about. The disk is full, so that
// q's question can take the ledger's place.
test "however the ledger comes up, Enter is offered and works exactly once it has shown for 1 s" (
  is_from_start: Bool,
  steps: List<LedgerStep>,
) {
  var player = Player.with_full_disk(if is_from_start { 7 } else { 6 }), shown_for = 0s
  if not is_from_start {
    player.idle()
    player.press("\r")
  }

  for step in steps.first_items(20) + [LedgerStep.wait(39), :enter, :wait(1), :enter] {
    was_showing = player.is_on_ledger()
    player.take_step(step)
    has_moved_on = player.screen().contains("week 49")
    expect has_moved_on == (step is :enter and was_showing and shown_for >= 1s)
    if has_moved_on or player.session.has_quit() { return }

    if step is :wait(ticks) { shown_for += tick_length * ticks }
    if player.is_on_ledger() {
      expect player.screen().contains("Enter") == (shown_for >= 1s)
    } else {
      shown_for = 0s
    }
  }
}

fn Player.take_step(edit self, step: LedgerStep) {
  match step {
    :enter => @press("\r")
    :ask => @press("q")
    :go_back => @press("n")
    :stray_key => @press(" ")
    :resize(is_small) => @session.resize(if is_small { (79, 24) } else { (100, 30) })
    :wait(ticks) => @wait(tick_length * ticks)
  }
}

fn Player.is_paused_at(edit self, minute: Int) -> Bool {
  @screen().contains("Paused") and @app.game.night.ticks == minute * 40
}

test "a night that's left alone pauses after 30 seconds, and isn't saved" {
  is_week = each(true, false)
  var player = if is_week { Player.in_new_week() } else { Player.before_opening(42) }
  player.press(" ")
  player.wait(30s)
  expect player.is_paused_at(30)

  player.session.advance(5m)
  player.wait(1s)
  expect player.is_paused_at(30)
  player.press(" ")
  expect player.screen().contains("8:30 pm") and player.screen().contains("Silence 18.0s")
  expect not player.app.game.night.jukebox.is_armed

  player.wait(31s)
  expect player.is_paused_at(60)
  if is_week { expect week_file.load("w") == idle_week(0) }
}

test "a key that brakes starts the 30 seconds again, and a stray key doesn't" {
  var player = Player.new(42)
  for key in ["s", "x"] {
    player.wait(20s)
    player.press(key)
  }

  player.wait(20s)
  expect player.is_paused_at(50)
}

test "a night closes if its 30 seconds end on the stroke of midnight or later" {
  (last_key, closes) = each((215 * 40, true), (210 * 40, true), (210 * 40 - 1, false))
  var player = Player.in_new_week()
  player.press(" ")
  player.skip_to(last_key)
  player.press("s")
  player.wait(31s)
  expect player.screen().contains(if closes { "CLOSING TIME" } else { "Paused" })
  expect week_file.load("w") == idle_week(Int(closes))
}

test "each of the machine's keys starts the 30 seconds again, even in a jam" {
  var player = Player.new(42)
  player.press(left)
  player.wait(1s)
  expect player.screen().contains("CLANG!")
  player.press(each("a", "D", "s", "W", " ", left, right, down, up))
  player.wait(31s)
  expect player.is_paused_at(31)
}

test "carrying on starts the 30 seconds again, and a terminal that's too small only holds them" {
  (keys, minute) = each(("pp", 35), ("q\r", 35), ("qn ", 35), ("", 30))
  var player = Player.new(42)
  player.wait(5s)
  player.press(keys)
  player.wait(5s)
  player.session.resize((79, 24))
  player.press("s")
  player.wait(5s)
  player.session.resize((80, 24))
  expect player.screen().contains("8:10 pm")

  player.wait(31s)
  expect player.is_paused_at(minute)
}

test "a night of one wrong song and then silence makes the boss buy a radio" {
  var player = Player.new(42)
  player.fetch_and_play(:blue_plate)
  expect player.screen().contains("B is cued, but nobody has asked for it!")

  player.wait_for_song_to_end()
  for minute in 32..closing_minute by 20 {
    player.skip_to(minute * 40)
    player.press("s")
  }

  player.wait_for_closing()
  tally = player.screen()
  expect has_row(tally, ["Tips", "$0.00", "★☆☆☆☆"])
  expect has_row(tally, ["Silence", "218.0s", "I'm buying a radio."])
  expect has_row(tally, ["Wrong songs  1"]) and has_row(tally, ["Takings", "-$22.30"])
}

test "a jam lasts a second and a half, and a key that's pressed in it is forgotten" {
  var player = Player.new(42)
  player.press("a")
  while not player.screen().contains("CLANG!") { player.wait(tick_length) }
  player.press("d")
  player.wait(1500ms - tick_length)
  expect player.screen().contains("CLANG!")

  player.wait(tick_length)
  expect not player.screen().contains("CLANG!")

  player.wait(2s)
  expect player.app.game.night.jukebox.arm.parked_at() == :turntable
}

test "the ledger's second starts again after a terminal that was too small" {
  var player = Player.on_ledger()
  player.wait(2s)
  player.session.resize((79, 24))
  expect not player.is_on_ledger()
  player.session.resize((80, 24))
  expect player.is_on_ledger()

  player.wait(500ms)
  player.press("\r")
  expect player.is_on_ledger()

  player.wait(2s)
  player.press("\r")
  expect player.is_waiting_for("Monday of week 49", "$0.00")
}

test "with Caps Lock on, the ledger can be quit, and so can a week whose start isn't saved" {
  io.make_folders("diner")
  save_idle_week("diner/w", days: 7)
  var player = Player.coming_back("diner/w")
  player.press("Q")
  expect player.session.has_quit()

  player = Player.coming_back("diner/w")
  io.rename("diner", "elsewhere")
  player.leave_ledger()
  for answer in ["N", "P"] {
    player.press("Q")
    expect player.is_warned_of("the start of week 49")
    player.press(answer)
    expect player.is_waiting_for("Monday of week 49", "$0.00")
  }

  player.press("Q")
  player.session.resize((79, 24))
  expect player.screen().contains("Not saved: the start of week 49.")
  player.session.resize((80, 24))
  player.press("Y")
  expect player.session.has_quit() and week_file.load("elsewhere/w") == idle_week(7)
}
