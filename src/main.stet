// jukebox [--night N] [--week FILE]
//
// Inside the Jukebox: a game about driving a record arm through a busy night at the diner.
import cli
import io
import json
import screen_io { ScreenIo }
import terminal
import extra/term_ui as ui
import ./app { App }
import ./game { NightNumber }
import ./progress { Progress }
import ./view
import ./week { Week }
import ./week_file

// Nothing else changes a file, so what's tested of these holds for the whole game.
claim never uses files except [files.read, week_file.create, week_file.save, week_file.write_back]

// Drive a jukebox's record arm through a busy night.
data Options {
  night: NightNumber?,  // play night number N, and not one that's picked at random
  week: cli.File?,      // play seven nights that are saved in FILE, from night N if it's a new file
}

Options is cli.Cli { night as "--night N", week as "--week FILE" }

// A night that's picked at random has a number that's short enough to remember.
const random_nights = 10_000

// How long the program has to finish after a signal such as SIGTERM.
const time_to_stop = 5s

// Takes over the terminal, runs the view until it ends, and then puts the terminal back.
fn run_on_screen(edit app: App) -> ui.Ending {
  (ending, received) = terminal.full_screen(time_to_stop, screen => with ScreenIo = screen.io() {
    ui.run(
      edit app,
      // No key takes Alt, and reading it would lose an Esc that has another key right behind it.
      ui.Options { uses_mouse: false, uses_alt: false },
      (edit draft, edit provider) => with ui.View = edit provider { view.show(edit draft) },
    )
  })

  // If a signal stopped the program, it exits by that signal once main has returned.
  if received is some(signal) { Signals.exit_with_signal(signal) }
  ending
}

fn first_number(options: Options) -> NightNumber {
  options.night else u32(Random.below(random_nights))
}

data WeekHasBegun {}

// Takes up the week in the file, or begins one if there's no such file.
fn open_week(file: Path, options: Options) -> Progress {
  if io.exists(file) {
    if options.night is not none { fail WeekHasBegun {} }

    // A file that can't be saved to is refused now, and not after a night has been played.
    week_file.write_back(file)

    // That can be slow, and the file may have had a newer save since, so it's read again.
    return Progress.new(file, week_file.load(file))
  }

  week = Week { number: first_number(options) }
  week_file.create(file, week)
  Progress.new(file, week)
}

fn main() -> u8 {
  options = cli.read<Options>("jukebox") catch e { return cli.report(e) }
  var app = match options.week {
    none => App.new(first_number(options))
    some(file) => App.in_week(open_week(file.path(), options) catch e {
      return match e {
        WeekHasBegun(_) =>
          io.report(2, "jukebox: {file} exists, and --night is only for a new week")
        io.Error(reason) => io.report(1, "jukebox: can't use {file}: {reason.reason}")
        json.Error(_) | week_file.Impossible(_) =>
          io.report(1, "jukebox: {file} isn't a good save: {e}")
      }
    })
  }

  ending = run_on_screen(edit app) catch e {
    return io.report(1, "jukebox: can't use the terminal: {e}")
  }

  match ending {
    :quit => 0
    :interrupted => 130  // as a shell reports Ctrl-C
  }
}
