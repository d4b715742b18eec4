// The ledger, and the second for which it ignores Enter.
import system { FakeDisk }
import ../game { Game }
import ../night { Night, Takings }
import ../rack { Rack }
import ../saved_weeks { idle_week }
import ../ticks { tick_length }
import ../week { Day, Shift, Week }
import ../week_file
import ./player { Player, escape, has_row, rack_42 }

with Fs, Disk, FileInfo, FileControl = FakeDisk.new()

fn Player.idle_to_ledger(edit self) {
  for day in Day.all {
    expect @screen().contains("{day.called} of week")
    @idle()
    @press("\r")
  }
}

type LedgerStep = enter | ask | go_back | stray_key | resize(is_small: Bool) | wait(FewTicks)
type FewTicks = Int where 0 <= it <= 60

fn Player.take_step(edit self, step: LedgerStep) {
  match step {
    :enter => @press("\r")
    :ask => @press("q")
    :go_back => @press("n")
    :stray_key => @press(" ")
    :resize(is_small) => @session.resize(if is_small { (79, 24) } else { (100, 30) })
    :wait(ticks) => @wait(tick_length * ticks)
  }
}

test "the ledger gives each day its own takings and stars" {
  takings: List<Takings> = [-2380, 799, 800, 1600, 2300, 2800, 12_345]
  shifts = takings.map(taken => Shift { takings: taken, rack: Rack.in_order() })
  week_file.create("w", Week { number: 4_294_967_295, earlier_best: 14_000, shifts })
  var player = Player.coming_back()
  screen = player.screen()
  expect screen.contains("THE END OF WEEK 4294967295")
  for row in [
    "Monday           ★☆☆☆☆         -$23.80",
    "Tuesday          ★☆☆☆☆           $7.99",
    "Wednesday        ★★☆☆☆           $8.00",
    "Thursday         ★★★☆☆          $16.00",
    "Friday           ★★★★☆          $23.00",
    "Saturday         ★★★★★          $28.00",
    "Sunday           ★★★★★         $123.45",
    "Total                          $182.64",
    "Earlier best                   $140.00",
  ] {
    expect screen.contains(row)
  }
}

test "Sunday is followed by the ledger, and that by a week with the same rack" {
  var player = Player.in_new_week()
  player.idle_to_ledger()
  player.wait(1s)
  ledger = player.screen()
  for day in Day.all { expect has_row(ledger, [day.called, "★☆☆☆☆", "-$22.80"]) }
  expect has_row(ledger, ["Total", "-$159.60"]) and not ledger.contains("best")
  expect has_row(ledger, ["Enter", "the rack is kept", "q quit"])

  player.press("r pyn{escape}")
  player.wait(1s)
  expect player.screen() == ledger
  player.press("q")
  expect player.session.has_quit()

  player = Player.coming_back()
  player.wait(1s)
  expect player.screen() == ledger
  player.press("\r")
  var back = Player.coming_back()
  expect player.is_waiting_for("Monday of week 49", "$0.00") and back.screen() == player.screen()
  expect player.rack() == rack_42
  expect player.app.game.night
    == Night.new(Game.new(42).night.jukebox.rack, Game.new(49).night.roster)

  player.idle_to_ledger()
  expect has_row(player.screen(), ["Earlier best", "-$159.60"])
}

test "a doubled Enter on Sunday's tally doesn't skip the ledger" {
  var player = Player.before_sunday()
  player.idle()
  for time in [100ms, 400ms, 5s] {
    player.press("\r")
    player.wait(time)
  }

  expect player.is_on_ledger() and has_row(player.screen(), ["Total", "-$159.60"])
  expect week_file.load("w") == idle_week(7)

  player.press("\r")
  expect player.is_waiting_for("Monday of week 49", "$0.00")
}

test "half a second after starting on the ledger, Enter is ignored and q quits" {
  var player = Player.on_ledger()
  player.wait(500ms)
  player.press("\r")
  expect player.is_on_ledger() and has_row(player.screen(), ["q quit"])

  player.press("q")
  expect player.session.has_quit() and week_file.load("w") == idle_week(7)
}

test "the ledger's second starts again after a terminal that was too small" {
  var player = Player.on_ledger()
  player.wait(2s)
  player.session.resize((79, 24))
  expect not player.is_on_ledger()
  player.session.resize((80, 24))
  expect player.is_on_ledger()

  player.wait(500ms)
  player.press("\r")
  expect player.is_on_ledger()

  player.wait(2s)
  player.press("\r")
  expect player.is_waiting_for("Monday of week 49", "$0.00")
}

// This goes by what's on the screen, which the claims say nothing about. The disk is full, so that
// q's question can take the ledger's place.
test "however the ledger comes up, Enter is offered and works exactly once it has shown for 1 s" (
  is_from_start: Bool,
  steps: List<LedgerStep>,
) {
  var player = Player.with_full_disk(if is_from_start { 7 } else { 6 }), shown_for = 0s
  if not is_from_start {
    player.idle()
    player.press("\r")
  }

  for step in steps.first_items(20) + [LedgerStep.wait(39), :enter, :wait(1), :enter] {
    was_showing = player.is_on_ledger()
    player.take_step(step)
    has_moved_on = player.screen().contains("week 49")
    expect has_moved_on == (step is :enter and was_showing and shown_for >= 1s)
    if has_moved_on or player.session.has_quit() { return }

    if step is :wait(ticks) { shown_for += tick_length * ticks }
    if player.is_on_ledger() {
      expect player.screen().contains("Enter") == (shown_for >= 1s)
    } else {
      shown_for = 0s
    }
  }
}
