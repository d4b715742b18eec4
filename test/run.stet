// Types into the built program, PROGRAM, on a terminal of its own, and checks what it draws.
//
// Keep this to starting, a key or two and quitting. Test whole screens with a ui.Session.
import exec
import io
import net
import system
import tasks
import extra/tui
import ./sample_saves { finished_week }

// Plays the program's output on `screen`, which is a terminal emulator, until that shows `text`.
fn wait_for(terminal: net.Conn, edit screen: tui.Pane, text: Str) {
  while not screen.frame(0).text().contains(text) {
    output = tasks.limit_waits(10s, () => terminal.next()) catch _ { none }
    _ = screen.push(output else panic("it didn't show {text}, but {screen.frame(0).text()}"))
  }
}

// Starts the game, lets `play` type into it until it quits, and checks that it ended cleanly.
fn run_game<E>(command: Command, play: fn(net.Conn, edit tui.Pane) fails E) {
  options = exec.Start {
    input: :terminal,
    output: :terminal,
    rows: 24,
    columns: 80,
    input_permit: exec.any_input(),
  }

  :started(child) = exec.start(command, options) else panic("it didn't start")
  terminal = Exec.stream(child, :input) else panic("it has no terminal")
  var screen = tui.Pane.new(80, 24, 0)
  play(terminal, edit screen)

  // Read to the end, since it can't end while the terminal's buffer is full.
  while tasks.limit_waits(10s, () => terminal.next()) is not none {}
  if not exec.wait_for_end(child) is :exited(0) { panic("it didn't end cleanly") }
}

fn play_a_night(program: system.Setting) {
  run_game("{program}", (terminal, edit screen) => {
    wait_for(terminal, edit screen, "INSIDE THE JUKEBOX")
    terminal.add(" ".bytes)
    wait_for(terminal, edit screen, "Requests")
    terminal.add("d".bytes)
    wait_for(terminal, edit screen, "►")
    wait_for(terminal, edit screen, "Space grabs")
    terminal.add("q".bytes)
    wait_for(terminal, edit screen, "Quit, and lose this night?")
    terminal.add("y".bytes)
  })
}

// A finished week is the largest save, and leaving its ledger saves without a four-minute wait.
fn leave_a_ledger(program: system.Setting) {
  io.make_folders("diner")
  io.save("diner/w", finished_week())

  run_game("{program} --week diner/w", (terminal, edit screen) => {
    wait_for(terminal, edit screen, "THE END OF WEEK 42")
    wait_for(terminal, edit screen, "Enter next week")
    io.rename("diner", "elsewhere")
    terminal.add("\rq".bytes)
    wait_for(terminal, edit screen, "Quit, and lose what isn't saved?")
    terminal.add("y".bytes)
  })

  io.rename("elsewhere", "diner")
  kept_rack = "▐B▌▐C▌▐D▌▐E▌▐F▌▐G▌▐H▌▐I▌▐J▌▐K▌▐L▌▐M▌▐N▌▐O▌▐P▌▐Q▌▐R▌"
  for (shown, keys) in [("Enter next week", "\rq"), ("Monday of week 49", "q"), (kept_rack, "q")] {
    run_game("{program} --week diner/w", (terminal, edit screen) => {
      wait_for(terminal, edit screen, shown)
      terminal.add(keys.bytes)
    })
  }
}

fn main() {
  program = Env.get("PROGRAM") else panic("PROGRAM isn't set")
  play_a_night(program)
  leave_a_ledger(program)
}
