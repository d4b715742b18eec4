// Playing on, and quitting, when a save fails or its file has changed.
import file_details
import io
import system { FakeDisk }
import ../saved_weeks { idle_week, save_idle_week }
import ../screens
import ../week { Week }
import ../week_file
import ./player { Player, escape, has_row, left, rack_42 }

with Fs, Disk, FileInfo, FileControl = FakeDisk.new()

// Is on the tally of a Monday that couldn't be saved, since diner had been renamed to elsewhere.
fn Player.with_folder_away() -> Player {
  io.make_folders("diner")
  save_idle_week("diner/w", days: 0)
  var player = Player.coming_back("diner/w")
  io.rename("diner", "elsewhere")
  player.idle()
  expect player.screen().contains("Not saved") and not io.exists("diner")
  player
}

test "a save fails while the folder is away, and the next one catches up" {
  var player = Player.with_folder_away()
  tally = player.screen()

  player.press("q")
  expect player.is_warned_of("Monday")
  player.press("n")
  expect player.screen() == tally

  io.rename("elsewhere", "diner")
  player.press("\r")
  player.idle()
  expect not player.screen().contains("Not saved")
  player.press("q")
  expect player.session.has_quit()

  player = Player.coming_back("diner/w")
  expect player.is_waiting_for("Wednesday", "-$45.60")
}

test "once the folder is back, the q or y that quits saves the day first" {
  (first, columns, last) = each(
    ("", 80, "q"),
    ("", 79, "q"),
    ("q", 80, "y"),
    ("q", 79, "q"),
    ("\r", 80, "Q"),
    ("\r q", 80, "Y"),
    ("r ", 79, "q"),
  )

  var player = Player.with_folder_away()
  player.press(first)
  io.rename("elsewhere", "diner")
  player.session.resize((columns, 24))
  player.press(last)
  expect player.session.has_quit()

  player = Player.coming_back("diner/w")
  expect player.is_waiting_for("Tuesday", "-$22.80")
}

test "once the folder is back, q in the next night saves the last, and asks only about this one" {
  var player = Player.with_folder_away()
  player.press("\r ")
  player.wait(10s)
  io.rename("elsewhere", "diner")
  before = player.app.game.night
  player.press(each("q", "pq"))
  expect player.is_asked() and not player.screen().contains("saved")
  expect week_file.load("diner/w") == idle_week(1)

  player.press(" ")
  expect player.app.game.night == before and player.screen().contains("8:10 pm")
}

test "between nights, q asks what a failed save would lose, and only y quits" {
  (keys, leaves_ledger, loss) = each(
    ("", false, "Sunday"),
    ("r", false, "Sunday"),
    ("\r", false, "Sunday"),
    ("\r", true, "Sunday in week 42 and the start of week 49"),
  )

  var player = Player.with_full_disk(6)
  player.idle()
  player.press(keys)
  if leaves_ledger { player.leave_ledger() }
  before = player.screen()
  expect before.contains("Not saved")

  for answer in ["n", "N", escape, " ", "\r", "p"] {
    player.press("qQrads{left}")
    player.wait(100ms)
    expect player.is_warned_of(loss) and has_row(player.screen(), [" y ", "Quit"])

    player.press("{answer}y")
    player.wait(100ms)
    expect player.screen() == before and not player.session.has_quit()
  }

  player.press(each("qy", "QY"))
  expect player.session.has_quit()
}

test "in the night, the warning stays up, and the question adds what isn't saved" {
  var player = Player.with_full_disk(0)
  for loss in ["Monday", "Monday and Tuesday", "Monday to Wednesday"] {
    player.idle()
    player.press("\r ")
    expect player.screen().contains("Not saved") and player.screen().contains("Requests")
    player.press("q")
    expect player.is_asked() and player.screen().contains("  {loss}  ")
    screens.check_machine(player.screen(), player.app.game.night)

    player.press("n")
    expect player.screen().contains("Not saved") and player.screen().contains("Paused")
  }

  player.press("qy")
  expect player.session.has_quit()
}

test "the longest loss fits in the question" {
  var player = Player.with_full_disk(2, number: 4_294_967_288)
  Fs.free_bytes = 1_000_000
  player.idle()
  Fs.free_bytes = 0
  player.press("r")
  for _ in 0..5 {
    player.idle()
    player.press("\r")
  }

  player.leave_ledger()
  player.press("q")
  expect player.is_warned_of(
    "Wednesday's replay in week 4294967288 to the start of week 4294967295"
  )
}

test "in a terminal that's too small, the warning waits, and q quits though a save has failed" {
  var player = Player.with_full_disk(0)
  player.idle()
  player.press("q")
  player.session.resize((79, 24))
  player.press(each("y", "n", "\r"))
  expect player.screen().contains("Not saved: Monday.")
  player.session.resize((80, 24))
  expect player.is_warned_of("Monday")

  player.session.resize((79, 24))
  player.press("q")
  expect player.session.has_quit()
}

test "with Caps Lock on, the ledger can be quit, and so can a week whose start isn't saved" {
  io.make_folders("diner")
  save_idle_week("diner/w", days: 7)
  var player = Player.coming_back("diner/w")
  player.press("Q")
  expect player.session.has_quit()

  player = Player.coming_back("diner/w")
  io.rename("diner", "elsewhere")
  player.leave_ledger()
  for answer in ["N", "P"] {
    player.press("Q")
    expect player.is_warned_of("the start of week 49")
    player.press(answer)
    expect player.is_waiting_for("Monday of week 49", "$0.00")
  }

  player.press("Q")
  player.session.resize((79, 24))
  expect player.screen().contains("Not saved: the start of week 49.")
  player.session.resize((80, 24))
  player.press("Y")
  expect player.session.has_quit() and week_file.load("elsewhere/w") == idle_week(7)
}

test "a save fails, and leaves alone a list that has taken the file's name" {
  var player = Player.on_ledger()
  is_link = each(false, true)
  io.remove("w")
  if is_link { file_details.make_symlink("list", "w") }
  io.save("w", "milk and eggs")
  player.leave_ledger()
  expect io.read_text("w") == "milk and eggs"
  expect player.is_waiting_for("Monday of week 49", "$0.00")
  expect player.screen().contains("Not saved")
  if is_link { expect file_details.link_target("w") == "list".bytes }

  player.press("q")
  expect player.is_warned_of("the start of week 49")
  player.press("n")
  expect player.is_waiting_for("Monday of week 49", "$0.00")
  expect io.read_text("w") == "milk and eggs"

  io.remove("w")
  player.press("q")
  expect player.session.has_quit()
  player = Player.coming_back()
  expect player.is_waiting_for("Monday of week 49", "$0.00") and player.rack() == rack_42
}

test "a save replaces another game's, and makes a missing file again" {
  var player = Player.on_ledger()
  io.remove("w")
  if each(false, true) { week_file.create("w", Week { number: 70 }) }
  player.leave_ledger()
  expect week_file.load("w") == idle_week(7).next() and not player.screen().contains("Not saved")
}
