// The rack that's kept from one week to the next.
import io
import system { FakeDisk }
import /test/sample_saves { unplayed_week }
import ../game { Game }
import ../week { Day }
import ../wording { money }
import ./player { Player, has_row, rack_42, rack_after_cueing }

with Fs, Disk, FileInfo, FileControl = FakeDisk.new()

const rack_49 = "A L.H.EFQCBMI.NDRJ.O.KGP ═"

// Is on the tally of week 42's Sunday, having played one record all week.
fn Player.after_sunday() -> Player {
  var player = Player.before_sunday()
  player.press(" ")
  player.cue_for_mabel()
  player.wait_for_closing()
  player
}

test "Sunday's turntable and gripper are kept week after week, and its takings aren't" {
  var player = Player.after_sunday()
  total = 6 * -2280 + player.app.game.night.takings()
  player.press("\r")
  player.leave_ledger()
  expect player.is_waiting_for("Monday of week 49", "$0.00") and player.rack() == rack_after_cueing

  for at, day in Day.all {
    player.press(" ")
    expect has_row(player.screen(), ["♪ Cherry Cola Kiss", " 8.0s"])
    player.wait_for_closing()
    tally = player.screen()
    expect has_row(tally, ["Wrong songs  0"]) and has_row(tally, ["Takings", "-$23.20"])
    expect has_row(tally, [day.called, "Week so far {money(-2320 * (at + 1))}"])
    expect player.rack() == rack_after_cueing
    player.press("\r")
  }

  expect has_row(player.screen(), ["Total", "-$162.40"])
  expect has_row(player.screen(), ["Earlier best", money(total)])
  player.leave_ledger()
  expect player.is_waiting_for("Monday of week 56", "$0.00") and player.rack() == rack_after_cueing
}

test "the rack that's kept is the one that Sunday's replay left" {
  var player = Player.after_sunday()
  player.press("r")
  player.idle()
  player.press("\r")
  player.leave_ledger()
  expect player.is_waiting_for("Monday of week 49", "$0.00") and player.rack() == rack_42
}

test "the kept rack outlasts quitting, and Monday's replay starts from it" {
  _ = Player.after_sunday()
  var player = Player.coming_back()
  player.leave_ledger()
  player = Player.coming_back()
  expect player.is_waiting_for("Monday of week 49", "$0.00") and player.rack() == rack_after_cueing

  player.press(" ")
  player.press_at(:slot(0), " ")
  player.wait_for_closing()
  expect player.rack() == "C ABPKFRHGDQEJ.LNM...OI. ═"
  player.press("r")
  expect player.screen().contains("Monday, again") and player.rack() == rack_after_cueing
}

test "a file's first week and a single night still have their number's rack" {
  var first = Player.in_new_week(49), single = Player.before_opening(49), next = Player.new(48)
  next.press_at(next.slot_of(:cherry_cola), " ")
  next.wait_for_closing()
  next.press("\r")
  expect first.rack() == rack_49 and single.rack() == rack_49 and next.rack() == rack_49
}

test "a later week that was begun before racks were kept still has its number's rack" {
  io.save("w", unplayed_week(49, earlier_best: "-15960"))
  var player = Player.coming_back()
  expect player.is_waiting_for("Monday of week 49", "$0.00")
  expect player.app.game.night == Game.new(49).night

  player.idle()
  player.press("r")
  expect player.rack() == rack_49
}
