// The game's whole state, which screen is up, and each way that those can change. It knows nothing
// about keys or drawing.
import ./arm { Motor }
import ./game { Game, NightNumber }
import ./progress { Progress }
import ./rules
import ./ticks { ticks_per_second }
import ./week { Day }

pub type Screen =
  | opening  // the instructions, with the night waiting behind them
  | playing
  | paused
  | tally
  | ledger

// Enter also brings up the ledger, so a doubled press would skip it if it didn't wait this long.
const ledger_delay = ticks_per_second

// The game can't tell whether anyone is watching, so it pauses when it has been left this long.
const longest_alone = 30 * ticks_per_second

pub type App {
  pub readonly game: Game,
  // This is none unless the night is part of a week.
  pub readonly progress: Progress? = none,
  pub readonly screen: Screen = :opening,
  // Whether q's question is up, in front of that screen.
  pub readonly is_asking: Bool = false,
  // How long the ledger has shown since it last came up. It's counted only until Enter works.
  pub readonly ledger_ticks: Size = 0,
  // How long the night has run since the player last worked the machine, opened or carried on.
  pub readonly ticks_alone: Size = 0,
}
  // The tally is up exactly if the night has closed, and the ledger if the week has no day left.
  claim (@screen == :tally) == (@game.night.ticks >= 4 * 60 * 40)
  claim (@screen == :ledger) == (@progress is some(progress) and progress.today is none)
  // Nothing is played behind the question, and there's no question without something to lose.
  claim if @is_asking {
    @screen != :playing
      and (@screen == :paused or @progress is some(progress) and not progress.unsaved.is_empty())
  }
  // A night never runs for more than 30 seconds without the player.
  claim @ticks_alone <= 30 * 40
  claim if @screen == :playing { @ticks_alone < 30 * 40 }
  // A night of a week that has closed is that week's last finished day.
  claim if @progress is some(progress) and @game.night.ticks >= 4 * 60 * 40 {
    progress.today is some(day)
      and progress.week.shifts.size == Int(day) + 1
      and progress.week.shifts[Int(day)].rack == @game.night.jukebox.rack
  }
  // No time counts as the ledger's while something else is showing.
  claim if @ledger_ticks > 0 { @screen == :ledger and not @is_asking }

pub fn App.new(number: NightNumber) -> App {
  claim result.screen == :opening and rules.is_fresh(result.game.night)
  claim result.progress is none and not result.is_asking and result.ledger_ticks == 0

  App { game: Game.new(number) }
}

pub fn App.in_week(take progress: Progress) -> App {
  claim result.screen is :opening | :ledger and rules.is_fresh(result.game.night)
  claim identical(result.progress, some(progress))
    and not result.is_asking
    and result.ledger_ticks == 0
  claim progress.opens_with(result.game)

  game = progress.game()
  screen: Screen = if progress.today is none { :ledger } else { :opening }
  App { game, progress, screen }
}

pub fn App.today(self) -> Day? { try @progress?.today }

// Whether the diner has opened, and not yet closed.
pub fn App.is_in_night(self) -> Bool { @screen is :playing | :paused }

pub fn App.has_something_to_lose(self) -> Bool {
  @is_in_night() or @progress is some(progress) and progress.is_behind()
}

pub fn App.can_leave_ledger(self) -> Bool { @ledger_ticks >= ledger_delay }

// Opens the diner, or ends a pause.
pub fn App.carry_on(edit self) {
  proved require @screen is :opening | :paused and not @is_asking

  (@screen, @ticks_alone) = (:playing, 0)
}

pub fn App.pause(edit self) {
  proved require @screen == :playing

  @screen = :paused
}

// This and `use_gripper` show that the player is there, even if a jam keeps them from acting.
pub fn App.drive(edit self, motor: Motor) {
  proved require @screen == :playing

  @game.night.drive(motor)
  @ticks_alone = 0
}

pub fn App.use_gripper(edit self) {
  proved require @screen == :playing

  @game.night.use_gripper()
  @ticks_alone = 0
}

pub fn App.tick_night(edit self) {
  proved require @screen == :playing

  @game.tick()
  @ticks_alone += 1

  if @game.night.is_closed() {
    // The save comes before the tally is drawn, so a day that was seen to close is kept.
    if edit @progress is some(progress) { progress.close_today(@game.night) }
    @screen = :tally
  } else if @ticks_alone >= longest_alone {
    @screen = :paused
  }
}

pub fn App.tick_ledger(edit self) {
  proved require @screen == :ledger and not @is_asking

  @ledger_ticks += 1
}

pub fn App.restart_ledger_delay(edit self) { @ledger_ticks = 0 }

// This is for a claim in view.stet, which can't build an App itself.
pub spec fn App.without_ledger_ticks(self) -> App { App { ..self, ledger_ticks: 0 } }

// Leaves a tally or the ledger for what follows it.
pub fn App.move_on(edit self) {
  var progress = @progress else {
    self = App.new(@game.number +% 1)
    return
  }

  progress.move_on()
  self = App.in_week(progress)
}

pub fn App.replay(edit self) {
  self = if @progress is some(progress) { App.in_week(progress) } else { App.new(@game.number) }
}

// Puts up q's question, which pauses a night that's in play.
pub fn App.ask(edit self) {
  proved require @has_something_to_lose()

  if @screen == :playing { @pause() }
  @restart_ledger_delay()
  @is_asking = true
}

pub fn App.dismiss_question(edit self) { @is_asking = false }

// Tries a failed save again. If that leaves nothing to lose, the question comes down.
pub fn App.catch_up(edit self) {
  // It's down meanwhile, since App's claims have to hold whenever one of its methods is called.
  was_asking = replace(edit @is_asking, false)
  if edit @progress is some(progress) { progress.catch_up() }
  @is_asking = was_asking and @has_something_to_lose()
}
