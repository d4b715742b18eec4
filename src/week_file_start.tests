// What a start does with a week's file: which it makes, which it takes up and which it refuses.
// These tests run the real main on a fake terminal and disk.
import file_details
import io
import sockets { FakeSignals }
import system { FakeDisk, FakeEnv, FakeLog, FakeStdin, FakeStdout }
import unix { FakeTerminal }
import /test/sample_saves { unplayed_week, week_42 }
import ./game { NightNumber }
import ./main
import ./saved_weeks { save_idle_week }
import ./week { Week }
import ./week_file

with Env = FakeEnv.new(),
  Fs, Disk, FileInfo, FileControl = FakeDisk.new(),
  Log = FakeLog.new(),
  Signals = FakeSignals.new(),
  Stdin = FakeStdin { input: [], stays_open: true },
  Stdout, Console = FakeStdout.new(),
  Terminal = FakeTerminal.new()

test "a new week is saved before it's opened, under its number or a random one" {
  run_as_written()
  is_numbered = each(true, false)
  Env.arguments = if is_numbered { ["--week", "w", "--night", "42"] } else { ["--week", "w"] }
  Stdin.after(1s, "q")
  expect main.main() == 0

  week = week_file.load("w")
  expect week == Week { number: if is_numbered { 42 } else { week.number } }
  expect Stdout.out.contains("Monday of week {week.number}")
}

test "a new week's file has just these 75 bytes" {
  run_as_written()
  Env.arguments = ["--week", "w", "--night", "42"]
  Stdin.after(1s, "q")
  expect main.main() == 0 and io.read("w").size == 75
  expect io.read_text("w").split('\n').list() == [
    `{`,
    `  "week": 42,`,
    `  "earlier_best": null,`,
    `  "kept_rack": null,`,
    `  "days": []`,
    `}`,
  ]
}

test "a saved week is taken up at its first unfinished day" {
  run_as_written()
  save_idle_week("w", days: 1)
  saved = io.read_text("w")
  Env.arguments = ["--week", "w"]
  Stdin.after(1s, " ")
  Stdin.after(2s, "qy")
  expect main.main() == 0 and io.read_text("w") == saved
  expect Stdout.out.contains("Tuesday of week 42") and Stdout.out.contains("Week so far -$22.80")
}

test "a file that isn't a whole, possible week is named and left alone" {
  run_as_written()
  save_idle_week("w", days: 1)
  good = io.read_text("w")
  bad = each(
    "",
    "hello",
    "{good[..good.size / 2]}",
    good.replace(`"B"`, `"C"`),
    " ".repeat(2_000_000),
  )
  Fs.files["diary"] = copy bad.bytes
  changes = Fs.changes_tried
  Env.arguments = ["--week", "diary"]
  expect main.main() == 1 and Log.lines.any(line => line.contains("diary"))
  expect Fs.changes_tried == changes and Stdout.out.is_empty()
}

test "a file that can't be read or made is named" {
  run_as_written()
  name = each("nowhere/w", "w/w", "w", "folder")
  save_idle_week("w", days: 1)
  io.make_folders("folder")
  Fs.denied = if name == "w" { ["w"] } else { [] }
  before = copy Fs.files
  Env.arguments = ["--week", name]
  expect main.main() == 1
    and Log.lines.any(line => line.contains(name) and line.contains("can't use"))
  expect Fs.files == before and not Fs.is_folder("nowhere") and Stdout.out.is_empty()
}

test "a good save that can't be saved to is named and left alone" {
  run_as_written()
  saved = week_42(2)
  io.make_folders("diner")
  io.save("diner/w", saved)
  if each(true, false) {
    file_details.chmod("diner", 0o555)
  } else {
    file_details.chmod("diner/w", 0o444)
  }

  before = io.list("diner")
  Env.arguments = ["--week", "diner/w"]
  Stdin.after(1s, "q")
  expect main.main() == 1 and Log.lines.any(line => line.contains("diner/w"))
  expect io.read_text("diner/w") == saved and io.list("diner") == before and Stdout.out.is_empty()
}

// The save isn't laid out as the game would write it, so a start that wrote it afresh would show.
test "a start that isn't refused leaves the save's bytes and permissions, and no other file" {
  run_as_written()
  saved = week_42(2)
  io.make_folders("diner")
  io.save("diner/w", saved)
  file_details.chmod("diner/w", 0o640)
  Env.arguments = ["--week", "diner/w"]
  Stdin.after(1s, "q")
  expect main.main() == 0 and Stdout.out.contains("Wednesday of week 42")
  expect io.read_text("diner/w") == saved and io.list_names("diner") == ["w"]
  expect file_details.metadata("diner/w", follow: false)?.mode == 0o640
}

test "--night is refused with a file that exists" {
  run_as_written()
  Fs.files["w"] = copy each(week_42(1), "hello").bytes
  changes = Fs.changes_tried
  Env.arguments = ["--week", "w", "--night", each("7", "42")]
  expect main.main() == 2 and Fs.changes_tried == changes
}

test "a link that leads nowhere isn't taken for a missing file" {
  run_as_written()
  is_numbered = each(true, false)
  file_details.make_symlink("nowhere", "w")
  Env.arguments = if is_numbered { ["--week", "w", "--night", "42"] } else { ["--week", "w"] }
  expect main.main() == if is_numbered { 2 } else { 1 }
  expect Log.lines.any(line => line.contains(if is_numbered { "w exists" } else { "use w:" }))
  expect file_details.link_target("w") == "nowhere".bytes and io.list_names(".") == ["w"]
}

// What someone might do to w while a game has it.
type Mishap =
  | written(Text)
  | cut(at: u16)
  | byte_changed(at: u16, to: u8)
  | padded_to_limit(is_over: Bool)
  | saved_by_another_game(NightNumber)
  | removed
  | moved_behind_link
  | made_dangling_link
  | made_looped_link
  | made_folder
  | made_pipe

fn Mishap.happen(self) {
  if self is :removed | :made_dangling_link | :made_looped_link | :made_folder | :made_pipe {
    io.remove("w")
  }

  match self {
    :written(text) => rewrite(_ => copy text.bytes)
    :cut(at) => rewrite(had => copy had.first_items(at))
    :byte_changed(at, to) => rewrite(had => {
      List.filled_by(had.size, i => if i == at % had.size { to } else { had[i] })
    })
    :padded_to_limit(is_over) => rewrite(had => {
      concat([had, " ".repeat(max((1 << 20) + Int(is_over) - had.size, 0))])
    })
    :saved_by_another_game(number) => rewrite(_ => unplayed_week(number).into_bytes())
    :removed => {}
    :moved_behind_link => if io.exists("w") {
      io.rename("w", "moved")
      file_details.make_symlink("moved", "w")
    }
    :made_dangling_link => file_details.make_symlink("nowhere", "w")
    :made_looped_link => file_details.make_symlink("w", "w")
    :made_folder => io.make_folders("w")
    :made_pipe => file_details.make_pipe("w", 0o600)
  }
}

// Changes w, if it leads to a file.
fn rewrite(change: fn([u8]) -> List<u8>) {
  had = file_details.open_regular_file("w").read_all() catch _ { return }
  io.save("w", change(had))
}

// What might keep a save from being written, though the file can be read.
type Obstacle = nothing | read_only_file | read_only_folder | full_disk | limit_on_size | bad_disk

fn Obstacle.arise(self) {
  match self {
    :nothing => {}
    :read_only_file => file_details.chmod("w", 0o444) catch _ {}  // A link may lead nowhere.
    :read_only_folder => file_details.chmod(".", 0o555)
    :full_disk => Fs.free_bytes = 0
    :limit_on_size => Fs.max_file_size = 10
    :bad_disk => Fs.syncs_before_failure = 0
  }
}

// The start and the save judge each other here, so neither can be the stricter.
test "whatever becomes of the file, a save replaces it exactly if a start would take it up" (
  earlier: List<Mishap>,
  latest: Mishap,
) {
  run_as_written()
  save_idle_week("w", days: 1)
  for mishap in earlier.first_items(2) + [latest] { mishap.happen() }
  if io.exists("w") { each(Obstacle.all).arise() }

  Env.arguments = ["--week", "w"]
  Stdin.after(1s, "q")
  (files, names) = (copy Fs.files, io.list("."))
  is_refused = io.exists("w") and main.main() == 1
  if is_refused {
    expect week_file.save("w", Week { number: 49 }) fails _
    expect Fs.files == files and io.list(".") == names
  } else {
    expect Fs.files == files
    week_file.save("w", Week { number: 49 })
    expect week_file.load("w") == Week { number: 49 }
  }
}
