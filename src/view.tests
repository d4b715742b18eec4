import ./arm { Dock }

const left = "\x1b[D"
const right = "\x1b[C"
const down = "\x1b[B"

// Runs the view with no terminal.
type Player { game: Game, session: ui.Session }

fn Player.new() -> Player {
  var player = Player { game: Game.new(1), session: ui.Session.new((80, 24)) }
  _ = player.screen()
  player
}

fn Player.screen(edit self) -> Text {
  @session.render((edit provider) => with ui.View = edit provider { show(edit @game) }).text()
}

fn Player.press(edit self, keys: Str) {
  @session.send_keys(keys)
  _ = @screen()
}

fn Player.wait(edit self, time: Duration) {
  for _ in 0..time.ms() / tick_length.ms() {
    @session.advance(tick_length)
    _ = @screen()
  }
}

fn Player.press_at(edit self, dock: Dock, keys: Str) {
  @press(if dock.position() < @game.night.jukebox.arm.position { left } else { right })
  while @game.night.jukebox.arm.landing() != dock { @wait(tick_length) }
  @press(keys)
  @wait(1500ms)
}

// The column of the first `mark` on the screen.
fn column_of(screen: Str, mark: Str) -> Int? {
  line = try screen.lines().first_where(line => line.contains(mark))
  line.cut_text(mark).0.char_count()
}

test "the arrows and the letters both work the motor" {
  (keys, motor) = each((left, "left"), ("a", "left"), (right, "right"), ("d", "right"))
  var player = Player.new()
  player.press(keys)
  expect player.game.night.jukebox.arm.motor.name == motor

  player.press(each(down, "s"))
  expect player.game.night.jukebox.arm.motor is :brake
}

test "the marker and the arm line up with the record that Space then grabs" {
  var player = Player.new()
  slot = player.game.night.jukebox.rack.slot_of(:nickel) else panic("it's in the rack")
  player.press_at(:slot(slot), down)
  screen = player.screen()
  expect column_of(screen, "▲") == column_of(screen, "▐N▌").map(column => column + 1)
  expect column_of(screen, "╘═╛") == column_of(screen, "▐N▌")

  player.press(" ")
  player.wait(1s)
  expect column_of(player.screen(), "╘N╛") == column_of(screen, "▐N▌")
  expect not player.screen().contains("▐N▌")
}
