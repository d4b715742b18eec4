import system { FakeDisk }
import ./autopilot { Erratic }

with Fs, Disk, FileInfo, FileControl = FakeDisk.new()

fn begin_week() -> Progress {
  week_file.create("w", Week { number: 42 })
  come_back()
}

fn come_back() -> Progress { Progress.new("w", week_file.load("w")) }

fn Progress.play_today(edit self, seed: u64 = 1) {
  var game = @game(), erratic = Erratic.new(:sloppy, seed)
  while not game.night.is_closed() { erratic.play_tick(edit game) }
  @close_today(game.night)
}

test "coming back after any night, or a replay, is the same as playing on" {
  var progress = begin_week()
  for night in 0..9 {
    progress.play_today()
    if night % 3 == 0 { progress.play_today(seed: 2) }
    back = come_back()
    progress.move_on()
    expect back.week == progress.week and back.today == progress.today
    expect back.game().night == progress.game().night
    expect (progress.today is none) == (night == 6)
    if progress.today is none {
      (total, kept_rack) = (progress.week.takings(), progress.week.shifts[6].rack)
      progress.move_on()
      expect progress.today == :monday
      expect progress.week == Week { number: 49, earlier_best: total, kept_rack }
      expect come_back().week == progress.week
        and come_back().game().night.jukebox.rack == kept_rack
    }
  }
}

test "what wasn't saved is listed, until a save works and catches up" {
  var progress = begin_week()
  progress.play_today()
  saved = copy progress.week

  Fs.denied = ["w"]
  progress.play_today(seed: 2)
  progress.move_on()
  progress.play_today()
  progress.play_today(seed: 2)
  expect progress.unsaved.map(lost => lost.event) == [:replayed(:monday), :closed(:tuesday)]

  Fs.denied = []
  expect come_back().week == saved

  progress.move_on()
  progress.play_today()
  expect progress.unsaved.is_empty() and come_back().week == progress.week
  expect come_back().today == :thursday
}

test "a week that was never saved as finished still leaves its best and its rack, once a save works" {
  var progress = begin_week()
  Fs.free_bytes = 0
  for _ in 0..7 {
    progress.play_today()
    progress.move_on()
  }

  (total, rack) = (progress.week.takings(), progress.week.shifts[6].rack)
  progress.move_on()
  expect progress.unsaved.size == 8
  expect progress.unsaved.last() == Milestone { week: 49, event: :began }

  Fs.free_bytes = 1_000_000
  progress.play_today()
  expect come_back().week.earlier_best == total and come_back().today == :tuesday
  expect come_back().week.kept_rack == rack
}
