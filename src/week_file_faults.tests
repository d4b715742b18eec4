// What becomes of a week's file when the game is killed, its disk is slow or fails, or a second
// game uses it. These tests run the real main on a simulated machine.
import extra/tui
import server/scenarios { HostProcess, becomes_true, read_file, start_command, wait, write_file }
import /test/sample_saves { finished_week, unplayed_week }
import ./main

fn shows(game: HostProcess, text: Str) -> Bool {
  var pane = tui.Pane.new(80, 24, 0)
  _ = pane.push(game.terminal_output().bytes)
  pane.frame(0).text().contains(text)
}

fn start_game(arguments: Str) -> HostProcess {
  game = start_command(arguments, has_terminal: true)
  wait(1s)
  game
}

// Starts on a finished week in w, and waits until Enter works.
fn start_on_ledger() -> HostProcess {
  game = start_game("--week w")
  expect becomes_true(1s, () => shows(game, "Enter next week"))
  game
}

test "a day is kept if the game is killed on its tally, with no key pressed" with scenarios {
  set_time_limit(120s)
  scenarios.run(main.main, autostart: false, () => {
    first = start_game("--week w --night 42")
    first.type_text(" ")
    for _ in 0..11 {
      wait(20s)
      first.type_text("s")
    }

    wait(21s)
    expect shows(first, "CLOSING TIME, MONDAY")
    first.signal(:kill)

    second = start_game("--week w")
    expect shows(second, "Tuesday of week 42") and shows(second, "Week so far -$22.80")
    second.signal(:kill)
  })
}

test "whatever fails as the next week is saved, the file has the old week or the new"
    with scenarios {
  scenarios.run(main.main, autostart: false, () => {
    write_file("w", finished_week())
    first = start_on_ledger()
    simulate(() => {
      first.type_text("\r")
      wait(1s)
    })

    was_saved = shows(first, "Monday of week 49") and not shows(first, "Not saved")
    first.signal(:kill)
    second = start_game("--week w")
    is_new = shows(second, "Monday of week 49") and shows(second, "▐B▌▐C▌▐D▌▐E▌")
    expect is_new or not was_saved and read_file("w") == finished_week()
    second.signal(:kill)
  })
}

test "whatever fails as a new file is made, it's whole or it isn't there" with scenarios {
  scenarios.run(main.main, autostart: false, () => {
    simulate(() => start_game("--week w --night 42").signal(:kill))
    game = start_game(if read_file("w") is none { "--week w --night 42" } else { "--week w" })
    expect shows(game, "Monday of week 42")
    game.signal(:kill)
  })
}

test "of two games that begin a week in one file at once, only one does" with scenarios {
  scenarios.run(main.main, autostart: false, () => {
    games = simulate(only: [], () => {
      started = ["1", "2"].map(n => start_command("--week w --night {n}", has_terminal: true))
      expect becomes_true(1m, () => {
        started.all(game => game.exit_code() is not none or shows(game, "Monday"))
      })

      started
    })

    expect games.count(game => game.exit_code() is none) == 1
    number = if games[0].exit_code() is none { 1 } else { 2 }
    for game in games { game.signal(:kill) }
    back = start_game("--week w")
    expect shows(back, "Monday of week {number}")
    back.signal(:kill)
  })
}

test "two games that save at once leave a whole week" with scenarios {
  scenarios.run(main.main, autostart: false, () => {
    write_file("w", finished_week())
    games = [start_on_ledger(), start_on_ledger()]
    simulate(only: [], () => {
      for game in games { game.type_text("\r") }

      // The simulation delays each step of a save, and the screen changes once that's over.
      expect becomes_true(1m, () => games.all(game => shows(game, "Monday of week 49")))
    })

    for game in games {
      expect not shows(game, "Not saved")
      game.signal(:kill)
    }

    back = start_game("--week w")
    expect shows(back, "Monday of week 49")
    back.signal(:kill)
  })
}

test "on a slow disk, a save notices a list that's put in its file's place meanwhile"
    with scenarios {
  scenarios.run(main.main, autostart: false, () => {
    write_file("w", finished_week())
    game = start_on_ledger()
    scenarios.set_disk_fault(:slow(10s))
    game.type_text("\r")
    wait(2s)
    expect shows(game, "THE END OF WEEK 42")
    write_file("w", "milk and eggs")
    wait(5m)
    expect shows(game, "Not saved") and read_file("w") == "milk and eggs"
    game.signal(:kill)
  })
}

test "a day that's abandoned with its terminal can be played at the next start" with scenarios {
  scenarios.run(main.main, autostart: false, () => {
    first = start_game("--week w --night 42")
    first.type_text(" ")
    wait(5m)
    expect shows(first, "Paused")
    first.signal(:hup)

    second = start_game("--week w")
    expect shows(second, "Monday of week 42") and shows(second, "Week so far $0.00")
    second.signal(:kill)
  })
}

test "a game that starts while another saves is taken up, and doesn't undo that save"
    with scenarios {
  scenarios.run(main.main, autostart: false, () => {
    write_file("w", finished_week())
    first = start_on_ledger()
    second = simulate(only: [], () => {
      starting = start_command("--week w", has_terminal: true)
      first.type_text("\r")
      expect becomes_true(1m, () => shows(first, "Monday of week 49") and shows(starting, "q quit"))
      starting
    })

    expect not shows(first, "Not saved") and scenarios.holds(read_file("w"), `"week": 49`)
    for game in [first, second] { game.signal(:kill) }
  })
}

test "whatever fails as a game starts, its file keeps its bytes" with scenarios {
  scenarios.run(main.main, autostart: false, () => {
    write_file("w", finished_week())
    simulate(() => start_game("--week w").signal(:kill))
    expect read_file("w") == finished_week()
    start_on_ledger().signal(:kill)
  })
}

test "on a slow disk, a start keeps and takes up a save that's made meanwhile" with scenarios {
  // That's before the start's own bytes take the file's name, or after.
  delay = each(0s, 14s)
  scenarios.run(main.main, autostart: false, () => {
    write_file("w", finished_week())
    scenarios.set_disk_fault(:slow(10s))
    game = start_game("--week w")
    wait(delay)
    expect not shows(game, "q quit")
    newer = unplayed_week(70)
    write_file("w", newer)
    wait(5m)
    expect shows(game, "Monday of week 70") and read_file("w") == newer
    game.signal(:kill)
  })
}

test "on a slow disk, Ctrl-C waits for a save that's under way" with scenarios {
  scenarios.run(main.main, autostart: false, () => {
    write_file("w", finished_week())
    game = start_on_ledger()
    scenarios.set_disk_fault(:slow(10s))
    game.type_text("\r")
    wait(1s)
    game.type_text("\x03")
    wait(5s)
    expect game.exit_code() is none
    wait(5m)
    expect game.exit_code() == 130 and scenarios.holds(read_file("w"), `"week": 49`)
  })
}
