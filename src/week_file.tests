// The format of a week's file, and single saves and loads.
import random
import system { FakeDisk }
import /test/sample_saves { week_42, week_49_with_kept_rack }
import ./night { least_takings, most_takings }

with Fs, Disk, FileInfo, FileControl = FakeDisk.new()

// Each day's rack is shuffled, and may have any record in the gripper and on the turntable.
fn week_with(takings: [Takings], seed: u64) -> Week {
  var week = Week { number: u32.wrap(seed) }, rack = Rack.in_order(), rng = random.new(seed)
  for taken in takings {
    rack.shuffle(edit rng)
    slot = rng.below(22)
    if rack.gripper is none {
      rack.grab(slot)
    } else if rack.slots[slot] is none {
      rack.file(slot)
    } else {
      rack.change_record()
    }

    week.shifts.push(Shift { takings: taken, rack })
  }

  week
}

test "a week is loaded as it was saved" (takings: List<Takings>, best: Total?, seed: u64) {
  kept_rack = week_with(List.filled(each(0, 7), 0), ~seed).shifts.last()?.rack
  week = Week { ..week_with(takings.first_items(7), seed), earlier_best: best, kept_rack }
  save("w", week)
  expect load("w") == week and Fs.files["w"].size < 4096
}

test "the longest save is under 4 KB" {
  week = week_with(List.filled(7, least_takings), 4_294_967_295)
  expect encode(Week { ..week, earlier_best: 7 * least_takings, kept_rack: Rack.in_order() }).size
    < 4096
}

test "a new file never replaces another" {
  create("w", Week { number: 1 })
  expect create("w", Week { number: 2 }) fails io.Error { reason: :exists, .. }
  expect load("w") == Week { number: 1 }
}

test "a named pipe is refused" {
  file_details.make_pipe("w", 0o600)
  expect load("w") fails io.Error { reason: :not_file, .. }
}

test "a power cut at any point in a save leaves the old week or the new one" {
  (before, after) = (week_with([100], 1), week_with([100, 200], 1))
  create("w", before)
  Disk.power_loss_after = Fs.changes_tried + each(0..10)
  save("w", after) catch _ {}
  Disk.restart(each(0..10))
  expect [before, after].has(load("w"))
}

test "a save names each record by its letter" {
  shifts = [Shift { takings: -2280, rack: Rack.in_order() }]
  expect decode(week_42(1, earlier_best: "100")) == Week { number: 42, earlier_best: 100, shifts }
  expect decode(week_49_with_kept_rack())
    == Week { number: 49, earlier_best: 100, kept_rack: Rack.in_order() }
}

test "a save that's cut off anywhere is refused" {
  whole = encode(week_with([100, -2280], 1))
  for size in 0..whole.size { expect decode(whole[..size]) fails json.Error { .. } }
}

test "a rack has to hold each record exactly once, in 22 slots" {
  (from, to) = each(
    (`"B"`, `"C"`),
    (`"R",null`, `"R","C"`),
    (`"gripper":null`, `"gripper":"C"`),
    (`"A"`, `"C"`),
    (`"C"`, "null"),
    (`"R",null`, `"R"`),
    (`"R"`, `"R",null`),
  )

  good = each(week_42(1), week_49_with_kept_rack())
  expect decode(good.replace(from, to)) fails Impossible.bad_rack
  expect decode(good.replace(`"R",null`, `"R","S"`)) fails Impossible.unknown_record
}

test "a week has at most seven days" {
  expect decode(week_42(7)).shifts.size == 7
  expect decode(week_42(8)) fails Impossible.too_many_days
}

test "a number that no week could have is refused, and so is a missing or an unknown field" {
  (from, to) = each(
    ("-2280", "{least_takings - 1}"),
    ("-2280", "{most_takings + 1}"),
    ("-2280", "0.5"),
    ("100", "{7 * least_takings - 1}"),
    ("100", "{7 * most_takings + 1}"),
    ("42", "-1"),
    ("42", "4294967296"),
    (`"takings":-2280,`, ""),
    (`"week":42,`, ""),
    ("earlier_best", "best"),
    (`"turntable":"A",`, ""),
    ("gripper", "hand"),
  )

  expect decode(week_42(1, earlier_best: "100").replace(from, to)) fails json.Error { .. }
}
