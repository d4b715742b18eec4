// From one day of a week to the next, with replays and coming back.
import system { FakeDisk }
import ../autopilot { Erratic, Habits }
import ../night { Night }
import ../screens
import ../week { Day }
import ../wording { money }
import ./player { Player, has_row, last_tick, rack_42, rack_after_cueing }

with Fs, Disk, FileInfo, FileControl = FakeDisk.new()

// Is on the tally of week 42's Monday, having played one record.
fn Player.after_monday() -> Player {
  var player = Player.in_new_week()
  player.press(" ")
  player.cue_for_mabel()
  player.wait_for_closing()
  player
}

test "the same keys make Monday the same night as its number does" {
  var monday = Player.in_new_week(), single = Player.before_opening(42)
  expect monday.is_waiting_for("Monday of week 42", "$0.00") and monday.rack() == rack_42
  for keys in [" ", "d", " ", "a", " ", "p", "p", "d", "s"] {
    monday.press(keys)
    single.press(keys)
    monday.wait(2s)
    single.wait(2s)
  }

  expect monday.screen().contains("Monday") and not single.screen().contains("Monday")
  monday.wait_for_closing()
  single.wait_for_closing()
  expect monday.app.game.night == single.app.game.night
}

test "Tuesday opens with Monday's rack, and adds to its takings" {
  var player = Player.after_monday()
  tally = player.screen()
  expect tally.contains("CLOSING TIME, MONDAY") and tally.contains("Week so far -$21.00")
  expect has_row(tally, ["Tips", "$1.00"]) and has_row(tally, ["Silence", "220.0s"])
  expect has_row(tally, ["Takings", "-$21.00"])

  player.press("\r")
  player.wait(1s)
  expect player.is_waiting_for("Tuesday", "-$21.00") and player.rack() == rack_after_cueing

  player.press(" ")
  expect has_row(player.screen(), ["♪ Cherry Cola Kiss", " 8.0s"])
  expect player.screen().contains("Tuesday")

  player.wait_for_closing()
  expect has_row(player.screen(), ["Wrong songs  0"]) and player.rack() == rack_after_cueing
  expect has_row(player.screen(), ["Takings", "-$23.20"])
  expect has_row(player.screen(), ["Tuesday", "Week so far -$44.20"])
}

test "a jam, a moving arm, a cue or a waiting Space at midnight isn't carried over" {
  (first, then) = each(("a", ""), ("d", ""), (" ", ""), ("d", " "))
  var player = Player.in_new_week()
  player.press(" ")
  player.cue_for_mabel()
  player.skip_to(239 * 40)
  player.press(first)
  player.wait(900ms)
  player.press(then)
  player.wait_for_closing()
  midnight = player.rack()

  player.press("\r ")
  player.wait(15s)
  expect player.rack() == midnight and player.app.game.night.travel == 0
  expect player.app.game.night.jukebox.arm.parked_at() == :turntable
}

test "coming back from the tally gives the same Tuesday, and leaving it loses only that night" {
  var player = Player.after_monday(), back = Player.coming_back()
  player.press("\r")
  expect back.screen() == player.screen()

  player.press(" ")
  back.press(" ")
  player.wait(10s)
  back.wait(10s)
  expect back.app.game.night == player.app.game.night
  expect back.app.game.night.requests.waiting.size == 2

  back.press_at(:slot(0), " ")
  expect back.rack() == "C ABPKFRHGDQEJ.LNM...OI. ═"
  back.press("qy")
  expect back.session.has_quit()

  back = Player.coming_back()
  expect back.is_waiting_for("Tuesday", "-$21.00") and back.rack() == rack_after_cueing
}

test "a replay replaces the day when it closes, and not before" {
  var player = Player.after_monday(), tuesday = Player.coming_back()
  player.press("r")
  expect player.is_waiting_for("Monday", "-$21.00") and player.rack() == rack_42
  expect player.screen().contains("Monday, again")

  player.press(" ")
  player.wait(1s)
  var back = Player.coming_back()
  expect back.screen() == tuesday.screen() and back.rack() == rack_after_cueing

  player.wait_for_closing()
  expect has_row(player.screen(), ["Takings", "-$22.80"])
  expect player.screen().contains("Week so far -$22.80")

  player.press("\r")
  back = Player.coming_back()
  expect player.is_waiting_for("Tuesday", "-$22.80") and player.rack() == rack_42
  expect player.app.game.night.roster == tuesday.app.game.night.roster
  expect back.screen() == player.screen()
}

test "outside a week, nothing is saved" {
  var player = Player.before_opening(42)
  player.idle()
  player.press(each("r", "\r"))
  expect Fs.changes_tried == 0
}

// Looks every 97 ticks, and checks each night's hearts once the next night has shown its favorites.
test "all week long, the screen says what's really so" {
  habits = each(Habits.all)
  var player = Player.in_new_week(u32(Int(habits))), sum = 0
  for day in Day.all {
    player.press(" ")
    var erratic = Erratic.new(habits, u64(Int(day))), seen = List<(Text, Night)>()
    while player.app.game.night.ticks < last_tick {
      if player.app.game.night.ticks % 97 == 0 {
        screen = player.screen()
        screens.check_diner(screen, player.app.game.night)
        screens.check_guidance(screen, player.app.game.night)
        screens.check_colors(player.frame(), player.app.game.night)
        expect has_row(screen, [day.called, "Week so far {money(sum)}"])
        seen.push((screen, player.app.game.night))
      }

      player.hand_tick_to(edit erratic)
    }

    player.wait_for_closing()
    tally = player.screen()
    sum += player.app.game.night.takings()
    screens.check_closing_tally(tally, player.app.game.night)
    expect has_row(tally, [day.called, "Week so far {money(sum)}"])
    seen.push((tally, player.app.game.night))

    player.press("\r")
    if day == :sunday {
      expect has_row(player.screen(), ["Total", money(sum)])
      player.leave_ledger()
    }

    tomorrow = player.app.game.night
    expect tomorrow.jukebox.rack == seen.last()?.1.jukebox.rack
    for (screen, night) in seen {
      screens.check_machine(screen, night, tomorrow.roster.favorites)
    }
  }
}
