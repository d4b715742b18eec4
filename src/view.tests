import file_details
import io
import system { FakeDisk }
import /test/sample_saves { unplayed_week }
import ./autopilot { Erratic, Habits }
import ./game { Game, NightNumber }
import ./night { Night, Takings }
import ./rack { Rack }
import ./saved_weeks { idle_week, save_idle_week }
import ./screens
import ./ticks { tick_length }
import ./week { Day, Shift, Week }
import ./week_file
import ./wording { money }
import ./view_tests/player { Player, escape, has_row, last_tick, left, rack_42, rack_after_cueing }

with Fs, Disk, FileInfo, FileControl = FakeDisk.new()

// Is on the tally of week 42's Monday, having played one record.
fn Player.after_monday() -> Player {
  var player = Player.in_new_week()
  player.press(" ")
  player.cue_for_mabel()
  player.wait_for_closing()
  player
}

test "the same keys make Monday the same night as its number does" {
  var monday = Player.in_new_week(), single = Player.before_opening(42)
  expect monday.is_waiting_for("Monday of week 42", "$0.00") and monday.rack() == rack_42
  for keys in [" ", "d", " ", "a", " ", "p", "p", "d", "s"] {
    monday.press(keys)
    single.press(keys)
    monday.wait(2s)
    single.wait(2s)
  }

  expect monday.screen().contains("Monday") and not single.screen().contains("Monday")
  monday.wait_for_closing()
  single.wait_for_closing()
  expect monday.app.game.night == single.app.game.night
}

test "Tuesday opens with Monday's rack, and adds to its takings" {
  var player = Player.after_monday()
  tally = player.screen()
  expect tally.contains("CLOSING TIME, MONDAY") and tally.contains("Week so far -$21.00")
  expect has_row(tally, ["Tips", "$1.00"]) and has_row(tally, ["Silence", "220.0s"])
  expect has_row(tally, ["Takings", "-$21.00"])

  player.press("\r")
  player.wait(1s)
  expect player.is_waiting_for("Tuesday", "-$21.00") and player.rack() == rack_after_cueing

  player.press(" ")
  expect has_row(player.screen(), ["♪ Cherry Cola Kiss", " 8.0s"])
  expect player.screen().contains("Tuesday")

  player.wait_for_closing()
  expect has_row(player.screen(), ["Wrong songs  0"]) and player.rack() == rack_after_cueing
  expect has_row(player.screen(), ["Takings", "-$23.20"])
  expect has_row(player.screen(), ["Tuesday", "Week so far -$44.20"])
}

test "a jam, a moving arm, a cue or a waiting Space at midnight isn't carried over" {
  (first, then) = each(("a", ""), ("d", ""), (" ", ""), ("d", " "))
  var player = Player.in_new_week()
  player.press(" ")
  player.cue_for_mabel()
  player.skip_to(239 * 40)
  player.press(first)
  player.wait(900ms)
  player.press(then)
  player.wait_for_closing()
  midnight = player.rack()

  player.press("\r ")
  player.wait(15s)
  expect player.rack() == midnight and player.app.game.night.travel == 0
  expect player.app.game.night.jukebox.arm.parked_at() == :turntable
}

test "coming back from the tally gives the same Tuesday, and leaving it loses only that night" {
  var player = Player.after_monday(), back = Player.coming_back()
  player.press("\r")
  expect back.screen() == player.screen()

  player.press(" ")
  back.press(" ")
  player.wait(10s)
  back.wait(10s)
  expect back.app.game.night == player.app.game.night
  expect back.app.game.night.requests.waiting.size == 2

  back.press_at(:slot(0), " ")
  expect back.rack() == "C ABPKFRHGDQEJ.LNM...OI. ═"
  back.press("qy")
  expect back.session.has_quit()

  back = Player.coming_back()
  expect back.is_waiting_for("Tuesday", "-$21.00") and back.rack() == rack_after_cueing
}

test "a replay replaces the day when it closes, and not before" {
  var player = Player.after_monday(), tuesday = Player.coming_back()
  player.press("r")
  expect player.is_waiting_for("Monday", "-$21.00") and player.rack() == rack_42
  expect player.screen().contains("Monday, again")

  player.press(" ")
  player.wait(1s)
  var back = Player.coming_back()
  expect back.screen() == tuesday.screen() and back.rack() == rack_after_cueing

  player.wait_for_closing()
  expect has_row(player.screen(), ["Takings", "-$22.80"])
  expect player.screen().contains("Week so far -$22.80")

  player.press("\r")
  back = Player.coming_back()
  expect player.is_waiting_for("Tuesday", "-$22.80") and player.rack() == rack_42
  expect player.app.game.night.roster == tuesday.app.game.night.roster
  expect back.screen() == player.screen()
}

fn Player.idle_to_ledger(edit self) {
  for day in Day.all {
    expect @screen().contains("{day.called} of week")
    @idle()
    @press("\r")
  }
}

test "Sunday is followed by the ledger, and that by a week with the same rack" {
  var player = Player.in_new_week()
  player.idle_to_ledger()
  player.wait(1s)
  ledger = player.screen()
  for day in Day.all { expect has_row(ledger, [day.called, "★☆☆☆☆", "-$22.80"]) }
  expect has_row(ledger, ["Total", "-$159.60"]) and not ledger.contains("best")
  expect has_row(ledger, ["Enter", "the rack is kept", "q quit"])

  player.press("r pyn{escape}")
  player.wait(1s)
  expect player.screen() == ledger
  player.press("q")
  expect player.session.has_quit()

  player = Player.coming_back()
  player.wait(1s)
  expect player.screen() == ledger
  player.press("\r")
  var back = Player.coming_back()
  expect player.is_waiting_for("Monday of week 49", "$0.00") and back.screen() == player.screen()
  expect player.rack() == rack_42
  expect player.app.game.night
    == Night.new(Game.new(42).night.jukebox.rack, Game.new(49).night.roster)

  player.idle_to_ledger()
  expect has_row(player.screen(), ["Earlier best", "-$159.60"])
}

// Is on the tally of week 42's Sunday, having played one record all week.
fn Player.after_sunday() -> Player {
  var player = Player.before_sunday()
  player.press(" ")
  player.cue_for_mabel()
  player.wait_for_closing()
  player
}

test "Sunday's turntable and gripper are kept week after week, and its takings aren't" {
  var player = Player.after_sunday()
  total = 6 * -2280 + player.app.game.night.takings()
  player.press("\r")
  player.leave_ledger()
  expect player.is_waiting_for("Monday of week 49", "$0.00") and player.rack() == rack_after_cueing

  for at, day in Day.all {
    player.press(" ")
    expect has_row(player.screen(), ["♪ Cherry Cola Kiss", " 8.0s"])
    player.wait_for_closing()
    tally = player.screen()
    expect has_row(tally, ["Wrong songs  0"]) and has_row(tally, ["Takings", "-$23.20"])
    expect has_row(tally, [day.called, "Week so far {money(-2320 * (at + 1))}"])
    expect player.rack() == rack_after_cueing
    player.press("\r")
  }

  expect has_row(player.screen(), ["Total", "-$162.40"])
  expect has_row(player.screen(), ["Earlier best", money(total)])
  player.leave_ledger()
  expect player.is_waiting_for("Monday of week 56", "$0.00") and player.rack() == rack_after_cueing
}

test "the rack that's kept is the one that Sunday's replay left" {
  var player = Player.after_sunday()
  player.press("r")
  player.idle()
  player.press("\r")
  player.leave_ledger()
  expect player.is_waiting_for("Monday of week 49", "$0.00") and player.rack() == rack_42
}

test "the kept rack outlasts quitting, and Monday's replay starts from it" {
  _ = Player.after_sunday()
  var player = Player.coming_back()
  player.leave_ledger()
  player = Player.coming_back()
  expect player.is_waiting_for("Monday of week 49", "$0.00") and player.rack() == rack_after_cueing

  player.press(" ")
  player.press_at(:slot(0), " ")
  player.wait_for_closing()
  expect player.rack() == "C ABPKFRHGDQEJ.LNM...OI. ═"
  player.press("r")
  expect player.screen().contains("Monday, again") and player.rack() == rack_after_cueing
}

const rack_49 = "A L.H.EFQCBMI.NDRJ.O.KGP ═"

test "a file's first week and a single night still have their number's rack" {
  var first = Player.in_new_week(49), single = Player.before_opening(49), next = Player.new(48)
  next.press_at(next.slot_of(:cherry_cola), " ")
  next.wait_for_closing()
  next.press("\r")
  expect first.rack() == rack_49 and single.rack() == rack_49 and next.rack() == rack_49
}

test "a later week that was begun before racks were kept still has its number's rack" {
  io.save("w", unplayed_week(49, earlier_best: "-15960"))
  var player = Player.coming_back()
  expect player.is_waiting_for("Monday of week 49", "$0.00")
  expect player.app.game.night == Game.new(49).night

  player.idle()
  player.press("r")
  expect player.rack() == rack_49
}

test "the ledger gives each day its own takings and stars" {
  takings: List<Takings> = [-2380, 799, 800, 1600, 2300, 2800, 12_345]
  shifts = takings.map(taken => Shift { takings: taken, rack: Rack.in_order() })
  week_file.create("w", Week { number: 4_294_967_295, earlier_best: 14_000, shifts })
  var player = Player.coming_back()
  screen = player.screen()
  expect screen.contains("THE END OF WEEK 4294967295")
  for row in [
    "Monday           ★☆☆☆☆         -$23.80",
    "Tuesday          ★☆☆☆☆           $7.99",
    "Wednesday        ★★☆☆☆           $8.00",
    "Thursday         ★★★☆☆          $16.00",
    "Friday           ★★★★☆          $23.00",
    "Saturday         ★★★★★          $28.00",
    "Sunday           ★★★★★         $123.45",
    "Total                          $182.64",
    "Earlier best                   $140.00",
  ] {
    expect screen.contains(row)
  }
}

test "outside a week, nothing is saved" {
  var player = Player.before_opening(42)
  player.idle()
  player.press(each("r", "\r"))
  expect Fs.changes_tried == 0
}

// Is on the tally of a Monday that couldn't be saved, since diner had been renamed to elsewhere.
fn Player.with_folder_away() -> Player {
  io.make_folders("diner")
  save_idle_week("diner/w", days: 0)
  var player = Player.coming_back("diner/w")
  io.rename("diner", "elsewhere")
  player.idle()
  expect player.screen().contains("Not saved") and not io.exists("diner")
  player
}

test "a save fails while the folder is away, and the next one catches up" {
  var player = Player.with_folder_away()
  tally = player.screen()

  player.press("q")
  expect player.is_warned_of("Monday")
  player.press("n")
  expect player.screen() == tally

  io.rename("elsewhere", "diner")
  player.press("\r")
  player.idle()
  expect not player.screen().contains("Not saved")
  player.press("q")
  expect player.session.has_quit()

  player = Player.coming_back("diner/w")
  expect player.is_waiting_for("Wednesday", "-$45.60")
}

test "once the folder is back, the q or y that quits saves the day first" {
  (first, columns, last) = each(
    ("", 80, "q"),
    ("", 79, "q"),
    ("q", 80, "y"),
    ("q", 79, "q"),
    ("\r", 80, "Q"),
    ("\r q", 80, "Y"),
    ("r ", 79, "q"),
  )

  var player = Player.with_folder_away()
  player.press(first)
  io.rename("elsewhere", "diner")
  player.session.resize((columns, 24))
  player.press(last)
  expect player.session.has_quit()

  player = Player.coming_back("diner/w")
  expect player.is_waiting_for("Tuesday", "-$22.80")
}

test "once the folder is back, q in the next night saves the last, and asks only about this one" {
  var player = Player.with_folder_away()
  player.press("\r ")
  player.wait(10s)
  io.rename("elsewhere", "diner")
  before = player.app.game.night
  player.press(each("q", "pq"))
  expect player.is_asked() and not player.screen().contains("saved")
  expect week_file.load("diner/w") == idle_week(1)

  player.press(" ")
  expect player.app.game.night == before and player.screen().contains("8:10 pm")
}

// Has saved these many days, and then the disk fills.
fn Player.with_full_disk(days: Size, number: NightNumber = 42) -> Player {
  player = Player.after_idle_days(days, number)
  Fs.free_bytes = 0
  player
}

test "between nights, q asks what a failed save would lose, and only y quits" {
  (keys, leaves_ledger, loss) = each(
    ("", false, "Sunday"),
    ("r", false, "Sunday"),
    ("\r", false, "Sunday"),
    ("\r", true, "Sunday in week 42 and the start of week 49"),
  )

  var player = Player.with_full_disk(6)
  player.idle()
  player.press(keys)
  if leaves_ledger { player.leave_ledger() }
  before = player.screen()
  expect before.contains("Not saved")

  for answer in ["n", "N", escape, " ", "\r", "p"] {
    player.press("qQrads{left}")
    player.wait(100ms)
    expect player.is_warned_of(loss) and has_row(player.screen(), [" y ", "Quit"])

    player.press("{answer}y")
    player.wait(100ms)
    expect player.screen() == before and not player.session.has_quit()
  }

  player.press(each("qy", "QY"))
  expect player.session.has_quit()
}

test "in the night, the warning stays up, and the question adds what isn't saved" {
  var player = Player.with_full_disk(0)
  for loss in ["Monday", "Monday and Tuesday", "Monday to Wednesday"] {
    player.idle()
    player.press("\r ")
    expect player.screen().contains("Not saved") and player.screen().contains("Requests")
    player.press("q")
    expect player.is_asked() and player.screen().contains("  {loss}  ")
    screens.check_machine(player.screen(), player.app.game.night)

    player.press("n")
    expect player.screen().contains("Not saved") and player.screen().contains("Paused")
  }

  player.press("qy")
  expect player.session.has_quit()
}

test "the longest loss fits in the question" {
  var player = Player.with_full_disk(2, number: 4_294_967_288)
  Fs.free_bytes = 1_000_000
  player.idle()
  Fs.free_bytes = 0
  player.press("r")
  for _ in 0..5 {
    player.idle()
    player.press("\r")
  }

  player.leave_ledger()
  player.press("q")
  expect player.is_warned_of(
    "Wednesday's replay in week 4294967288 to the start of week 4294967295"
  )
}

test "in a terminal that's too small, the warning waits, and q quits though a save has failed" {
  var player = Player.with_full_disk(0)
  player.idle()
  player.press("q")
  player.session.resize((79, 24))
  player.press(each("y", "n", "\r"))
  expect player.screen().contains("Not saved: Monday.")
  player.session.resize((80, 24))
  expect player.is_warned_of("Monday")

  player.session.resize((79, 24))
  player.press("q")
  expect player.session.has_quit()
}

fn Player.hollow_hearts(edit self) -> Int { @screen().lines()[4].count("♡") }

test "tomorrow's favorites are marked from 11:00 pm" {
  var player = Player.in_new_week()
  player.press(" ")
  player.skip_to(3 * 60 * 40 - 1)
  expect player.screen().contains("10:59 pm") and not player.screen().contains("♡")

  player.wait(tick_length)
  at_eleven = player.screen()
  expect at_eleven.contains("11:00 pm") and player.hollow_hearts() >= 2
  night = copy player.app.game.night

  player.wait_for_closing()
  expect player.hollow_hearts() == 2

  player.press("\r ")
  screens.check_machine(at_eleven, night, player.app.game.night.roster.favorites)
  board = player.screen()
  monday = ["Mabel  ♥ C", "Duke   ♥ H", "Rosa   ♥ M", "Hank   ♥ K", "Peggy  ♥ J", "Otis   ♥ P"]
  expect monday.count(loves => board.contains(loves)) == 4
  expect Set.of(player.app.game.night.roster.favorites).size == 6
}

// The letters of the filed records that have this mark.
fn Player.marked_with(edit self, heart: Char) -> List<Char> {
  rows = @screen().lines().map(line => line.char_list())
  List
    .filled_by(22, slot => 11 + 3 * slot)
    .filter(column => rows[4][column] == heart)
    .map(column => rows[5][column])
}

fn Player.check_mondays_hearts(edit self) {
  (full, hollow) = (@marked_with('♥'), @marked_with('♡'))
  monday = "CHMKJP".char_list()
  expect monday.all(letter => full.has(letter) or hollow.has(letter))
  expect not hollow.is_empty() and hollow.all(letter => monday.has(letter))
}

test "on Sunday, Monday's favorites are marked from 11:00 pm" {
  var player = Player.before_sunday()
  player.press(" ")
  player.skip_to(3 * 60 * 40 - 1)
  expect player.screen().contains("10:59 pm") and not player.screen().contains("♡")

  player.wait(tick_length)
  expect player.screen().contains("11:00 pm")
  player.check_mondays_hearts()

  player.wait_for_closing()
  player.check_mondays_hearts()
}

// Looks every 97 ticks, and checks each night's hearts once the next night has shown its favorites.
test "all week long, the screen says what's really so" {
  habits = each(Habits.all)
  var player = Player.in_new_week(u32(Int(habits))), sum = 0
  for day in Day.all {
    player.press(" ")
    var erratic = Erratic.new(habits, u64(Int(day))), seen = List<(Text, Night)>()
    while player.app.game.night.ticks < last_tick {
      if player.app.game.night.ticks % 97 == 0 {
        screen = player.screen()
        screens.check_diner(screen, player.app.game.night)
        screens.check_guidance(screen, player.app.game.night)
        screens.check_colors(player.frame(), player.app.game.night)
        expect has_row(screen, [day.called, "Week so far {money(sum)}"])
        seen.push((screen, player.app.game.night))
      }

      player.hand_tick_to(edit erratic)
    }

    player.wait_for_closing()
    tally = player.screen()
    sum += player.app.game.night.takings()
    screens.check_closing_tally(tally, player.app.game.night)
    expect has_row(tally, [day.called, "Week so far {money(sum)}"])
    seen.push((tally, player.app.game.night))

    player.press("\r")
    if day == :sunday {
      expect has_row(player.screen(), ["Total", money(sum)])
      player.leave_ledger()
    }

    tomorrow = player.app.game.night
    expect tomorrow.jukebox.rack == seen.last()?.1.jukebox.rack
    for (screen, night) in seen {
      screens.check_machine(screen, night, tomorrow.roster.favorites)
    }
  }
}

test "a save fails, and leaves alone a list that has taken the file's name" {
  var player = Player.on_ledger()
  is_link = each(false, true)
  io.remove("w")
  if is_link { file_details.make_symlink("list", "w") }
  io.save("w", "milk and eggs")
  player.leave_ledger()
  expect io.read_text("w") == "milk and eggs"
  expect player.is_waiting_for("Monday of week 49", "$0.00")
  expect player.screen().contains("Not saved")
  if is_link { expect file_details.link_target("w") == "list".bytes }

  player.press("q")
  expect player.is_warned_of("the start of week 49")
  player.press("n")
  expect player.is_waiting_for("Monday of week 49", "$0.00")
  expect io.read_text("w") == "milk and eggs"

  io.remove("w")
  player.press("q")
  expect player.session.has_quit()
  player = Player.coming_back()
  expect player.is_waiting_for("Monday of week 49", "$0.00") and player.rack() == rack_42
}

test "a save replaces another game's, and makes a missing file again" {
  var player = Player.on_ledger()
  io.remove("w")
  if each(false, true) { week_file.create("w", Week { number: 70 }) }
  player.leave_ledger()
  expect week_file.load("w") == idle_week(7).next() and not player.screen().contains("Not saved")
}

test "a doubled Enter on Sunday's tally doesn't skip the ledger" {
  var player = Player.before_sunday()
  player.idle()
  for time in [100ms, 400ms, 5s] {
    player.press("\r")
    player.wait(time)
  }

  expect player.is_on_ledger() and has_row(player.screen(), ["Total", "-$159.60"])
  expect week_file.load("w") == idle_week(7)

  player.press("\r")
  expect player.is_waiting_for("Monday of week 49", "$0.00")
}

test "half a second after starting on the ledger, Enter is ignored and q quits" {
  var player = Player.on_ledger()
  player.wait(500ms)
  player.press("\r")
  expect player.is_on_ledger() and has_row(player.screen(), ["q quit"])

  player.press("q")
  expect player.session.has_quit() and week_file.load("w") == idle_week(7)
}

type LedgerStep = enter | ask | go_back | stray_key | resize(is_small: Bool) | wait(FewTicks)
type FewTicks = Int where 0 <= it <= 60

// This goes by what's on the screen, which the claims say nothing about. The disk is full, so that
// q's question can take the ledger's place.
test "however the ledger comes up, Enter is offered and works exactly once it has shown for 1 s" (
  is_from_start: Bool,
  steps: List<LedgerStep>,
) {
  var player = Player.with_full_disk(if is_from_start { 7 } else { 6 }), shown_for = 0s
  if not is_from_start {
    player.idle()
    player.press("\r")
  }

  for step in steps.first_items(20) + [LedgerStep.wait(39), :enter, :wait(1), :enter] {
    was_showing = player.is_on_ledger()
    player.take_step(step)
    has_moved_on = player.screen().contains("week 49")
    expect has_moved_on == (step is :enter and was_showing and shown_for >= 1s)
    if has_moved_on or player.session.has_quit() { return }

    if step is :wait(ticks) { shown_for += tick_length * ticks }
    if player.is_on_ledger() {
      expect player.screen().contains("Enter") == (shown_for >= 1s)
    } else {
      shown_for = 0s
    }
  }
}

fn Player.take_step(edit self, step: LedgerStep) {
  match step {
    :enter => @press("\r")
    :ask => @press("q")
    :go_back => @press("n")
    :stray_key => @press(" ")
    :resize(is_small) => @session.resize(if is_small { (79, 24) } else { (100, 30) })
    :wait(ticks) => @wait(tick_length * ticks)
  }
}

test "the ledger's second starts again after a terminal that was too small" {
  var player = Player.on_ledger()
  player.wait(2s)
  player.session.resize((79, 24))
  expect not player.is_on_ledger()
  player.session.resize((80, 24))
  expect player.is_on_ledger()

  player.wait(500ms)
  player.press("\r")
  expect player.is_on_ledger()

  player.wait(2s)
  player.press("\r")
  expect player.is_waiting_for("Monday of week 49", "$0.00")
}

test "with Caps Lock on, the ledger can be quit, and so can a week whose start isn't saved" {
  io.make_folders("diner")
  save_idle_week("diner/w", days: 7)
  var player = Player.coming_back("diner/w")
  player.press("Q")
  expect player.session.has_quit()

  player = Player.coming_back("diner/w")
  io.rename("diner", "elsewhere")
  player.leave_ledger()
  for answer in ["N", "P"] {
    player.press("Q")
    expect player.is_warned_of("the start of week 49")
    player.press(answer)
    expect player.is_waiting_for("Monday of week 49", "$0.00")
  }

  player.press("Q")
  player.session.resize((79, 24))
  expect player.screen().contains("Not saved: the start of week 49.")
  player.session.resize((80, 24))
  player.press("Y")
  expect player.session.has_quit() and week_file.load("elsewhere/w") == idle_week(7)
}
