// What this folder's tests share. A helper that only one file needs is at the top of that file.
import system { FakeDisk }
import extra/term_ui as ui
import extra/tui { Frame }
import ../app { App, edit_game }
import ../arm { Dock }
import ../autopilot { Erratic }
import ../customers { closing_minute }
import ../game { NightNumber }
import ../progress { Progress }
import ../records { Record }
import ../saved_weeks { save_idle_week }
import ../ticks { tick_length }
import ../view
import ../week_file

with Fs, Disk, FileInfo, FileControl = FakeDisk.new()

pub const left = "\x1b[D"
pub const right = "\x1b[C"
pub const down = "\x1b[B"
pub const up = "\x1b[A"
pub const escape = "\x1b"

// The night closes on the tick after this one.
pub const last_tick = 4 * 60 * 40 - 1

pub const question = "Quit, and lose this night?"
const warning = "Quit, and lose what isn't saved?"

pub const rack_42 = "A .BPKFRHGDQEJ.LNM...OIC ═"
pub const rack_after_cueing = "C .BPKFRHGDQEJ.LNM...OI. A"

// Runs the view with no terminal.
pub type Player { pub app: App, pub session: ui.Session }

// Where a single night starts

fn Player.starting(take app: App) -> Player {
  var player = Player { app, session: ui.Session.new((80, 24)) }
  _ = player.screen()
  player
}

pub fn Player.before_opening(number: NightNumber = 1) -> Player { Player.starting(App.new(number)) }

pub fn Player.new(number: NightNumber = 1) -> Player {
  var player = Player.before_opening(number)
  player.press(" ")
  player
}

// Has Mabel's request waiting at the turntable, a few seconds before the opening song ends.
pub fn Player.with_cue(number: NightNumber = 1) -> Player {
  var player = Player.new(number)
  player.cue_for_mabel()
  player
}

pub fn Player.at_closing(number: NightNumber = 1) -> Player {
  var player = Player.new(number)
  edit_game(edit player.app, (edit game) => {
    autopilot.play_until(edit game, closing_minute - 1, :thoughtful, thinking_ticks: 40)
  })

  player.wait_for_closing()
  player
}

// Where a week starts

// Starts the game afresh, with the week that the file holds.
pub fn Player.coming_back(file: Path = "w") -> Player {
  Player.starting(App.in_week(Progress.new(file, week_file.load(file))))
}

// Starts on a save in w.
pub fn Player.after_idle_days(days: Size, number: NightNumber = 42) -> Player {
  save_idle_week("w", days, number)
  Player.coming_back()
}

pub fn Player.in_new_week(number: NightNumber = 42) -> Player { Player.after_idle_days(0, number) }

pub fn Player.on_ledger() -> Player { Player.after_idle_days(7) }

// Has saved these many days, and then the disk fills.
pub fn Player.with_full_disk(days: Size, number: NightNumber = 42) -> Player {
  player = Player.after_idle_days(days, number)
  Fs.free_bytes = 0
  player
}

pub fn Player.before_sunday() -> Player {
  var player = Player.in_new_week()
  for _ in 0..6 {
    player.idle()
    player.press("\r")
  }

  player
}

// Keys and time

pub fn Player.press(edit self, keys: Str) {
  @session.send_keys(keys, uses_alt: false)
  _ = @screen()
}

pub fn Player.wait(edit self, time: Duration) {
  for _ in 0..time.ms() / tick_length.ms() {
    @session.advance(tick_length)
    _ = @screen()
  }
}

// Moves the night on without the view, since drawing each tick is slow. That isn't time alone.
pub fn Player.skip(edit self, ticks: Int) {
  require @app.game.night.ticks + ticks <= last_tick  // Only the view can close a night.

  for _ in 0..ticks { edit_game(edit @app, (edit game) => game.tick()) }
}

pub fn Player.skip_to(edit self, tick: Int) { @skip(tick - @app.game.night.ticks) }

// Lets an autopilot play one tick, also without the view.
pub fn Player.hand_tick_to(edit self, edit erratic: Erratic) {
  edit_game(edit @app, (edit game) => erratic.play_tick(edit game))
}

pub fn Player.wait_for_song_to_end(edit self) {
  @wait(tick_length * @app.game.night.jukebox.song_left)
}

pub fn Player.wait_for_closing(edit self) {
  @skip_to(last_tick)
  @wait(tick_length)
  expect @screen().contains("CLOSING TIME")
}

// Playing

pub fn Player.slot_of(self, record: Record) -> Dock {
  :slot(@app.game.night.jukebox.rack.slot_of(record) else panic("it's in the rack"))
}

// Drives until the marker is at the dock.
pub fn Player.drive_toward(edit self, dock: Dock) {
  @press(if dock.position() < @app.game.night.jukebox.arm.position { left } else { right })
  while @app.game.night.jukebox.arm.landing() != dock { @wait(tick_length) }
}

pub fn Player.press_at(edit self, dock: Dock, keys: Str) {
  @drive_toward(dock)
  @press(keys)
  @wait(1500ms)
}

pub fn Player.fetch_and_play(edit self, record: Record) {
  @press_at(@slot_of(record), " ")
  @press_at(:turntable, " ")
}

pub fn Player.cue_for_mabel(edit self) {
  @fetch_and_play(:cherry_cola)
  expect @screen().contains("C is cued, and plays when this song ends.")
}

pub fn Player.idle(edit self) {
  @press(" ")
  @wait_for_closing()
}

pub fn Player.leave_ledger(edit self) {
  @wait(1s)
  @press("\r")
}

// Reading the screen

pub fn Player.frame(edit self) -> Frame {
  @session.render((edit provider) => with ui.View = edit provider { view.show(edit @app) })
}

pub fn Player.screen(edit self) -> Text { @frame().text() }

// The column of the first `mark` on the screen.
pub fn column_of(screen: Str, mark: Str) -> Int? {
  line = try screen.lines().first_where(line => line.contains(mark))
  line.cut_text(mark).0.char_count()
}

// Whether some row has all of these on it.
pub fn has_row(screen: Str, parts: [Str]) -> Bool {
  screen.lines().any(line => parts.all(part => line.contains(part)))
}

// The turntable, the slots and the gripper, as the screen shows them.
pub fn Player.rack(edit self) -> Text {
  screen = @screen()
  row = screen.lines()[5].char_list()
  slots = List.filled_by(22, slot => "{row[11 + 3 * slot]}".replace(" ", "."))
  gripper = (screen.cut_text("╘").1 else "").char_list()[0]
  "{row[5]} {slots.join("")} {gripper}"
}

pub fn Player.is_asked(edit self) -> Bool {
  @screen().contains(question) and not @session.has_quit()
}

pub fn Player.is_warned_of(edit self, loss: Str) -> Bool {
  screen = @screen()
  screen.contains(warning) and screen.contains("  {loss}  ") and not @session.has_quit()
}

pub fn Player.is_waiting_for(edit self, day: Str, so_far: Str) -> Bool {
  screen = @screen()
  has_row(screen, [day, "Week so far {so_far}"]) and screen.contains("Space open the diner")
}

pub fn Player.is_on_ledger(edit self) -> Bool {
  number = @app.progress?.week.number else return false
  @screen().lines().any(line => line.trim() == "THE END OF WEEK {number}")
}
