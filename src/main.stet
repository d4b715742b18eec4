// jukebox [--night N]
//
// Inside the Jukebox: a game about driving a record arm through a busy night at the diner.
import cli
import io
import screen_io { ScreenIo }
import terminal
import extra/term_ui as ui
import ./game { NightNumber }
import ./view { App }

// Drive a jukebox's record arm through a busy night.
data Options {
  night: NightNumber?,  // play night number N, and not one that's picked at random
}

Options is cli.Cli { night as "--night N" }

// A night that's picked at random has a number that's short enough to remember.
const random_nights = 10_000

// How long the program has to finish after a signal such as SIGTERM.
const time_to_stop = 5s

// Takes over the terminal, runs the view until it ends, and then puts the terminal back.
fn run_on_screen(edit app: App) -> ui.Ending {
  (ending, received) = terminal.full_screen(time_to_stop, screen => with ScreenIo = screen.io() {
    ui.run(
      edit app,
      // No key takes Alt, and reading it would lose an Esc that has another key right behind it.
      ui.Options { uses_mouse: false, uses_alt: false },
      (edit draft, edit provider) => with ui.View = edit provider { view.show(edit draft) },
    )
  })

  // If a signal stopped the program, it exits by that signal once main has returned.
  if received is some(signal) { Signals.exit_with_signal(signal) }
  ending
}

fn main() -> u8 {
  options = cli.read<Options>("jukebox") catch e { return cli.report(e) }
  var app = App.new(options.night else u32(Random.below(random_nights)))
  ending = run_on_screen(edit app) catch e {
    return io.report(1, "jukebox: can't use the terminal: {e}")
  }

  match ending {
    :quit => 0
    :interrupted => 130  // as a shell reports Ctrl-C
  }
}
