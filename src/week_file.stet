// A week as it's kept in its file, which is JSON that names each record by its letter.
import file_changes { Snapshot }
import file_details
import io
import json { Json }
import ./game { NightNumber }
import ./night { Takings }
import ./rack { Rack }
import ./records { Record }
import ./week { Shift, Total, Week, days_in_week }

data SavedWeek {
  week: NightNumber,
  earlier_best: Total?,
  // Saves from before racks were kept don't have this.
  kept_rack: SavedRack? = none,
  days: List<SavedDay>,
}

data SavedDay { takings: Takings, turntable: Char, gripper: Char?, slots: List<Char?> }
data SavedRack { turntable: Char, gripper: Char?, slots: List<Char?> }

// A day spells out its rack's fields, since JSON with a Flat in it can't be proved to read back.
fn SavedDay.rack(self) -> SavedRack {
  SavedRack { turntable: @turntable, gripper: @gripper, slots: @slots }
}

SavedWeek is Json {
  is_saved = true
  writes_null = true
}

// A whole week takes under 4 KB. This keeps a huge file that's named by mistake out of memory.
const max_bytes = 1 << 20

pub type Impossible = too_many_days | unknown_record | bad_rack

pub Impossible is Shown {
  fn text(self) -> LogLine {
    match self {
      :too_many_days => "it has more than seven days"
      :unknown_record => "it names a record that the jukebox doesn't have"
      :bad_rack => "a rack doesn't have 22 slots and each record exactly once"
    }
  }
}

fn encode(week: Week) -> Text { json.pretty(json.encode(saved_week(week))) }

fn saved_week(week: Week) -> SavedWeek {
  claim is_week(result, week)

  SavedWeek {
    week: week.number,
    earlier_best: week.earlier_best,
    kept_rack: week.kept_rack.map(saved_rack),
    days: week.shifts.map(saved_day),
  }
}

fn saved_day(shift: Shift) -> SavedDay {
  claim is_shift(result, shift)

  SavedRack { turntable, gripper, slots } = saved_rack(shift.rack)
  SavedDay { takings: shift.takings, turntable, gripper, slots }
}

fn saved_rack(rack: Rack) -> SavedRack {
  claim is_rack(result, rack)

  SavedRack {
    turntable: rack.turntable.letter,
    gripper: rack.gripper?.letter,
    slots: rack.slots.map(held => held?.letter),
  }
}

fn decode(contents: [u8]) -> Week { week_from(json.decode_saved<SavedWeek>(contents)) }

fn week_from(saved: SavedWeek) -> Week {
  claim every week: Week {
    if is_week(saved, week) { succeeds and result == week }
  }

  if saved.days.size > days_in_week { fail Impossible.too_many_days }
  Week {
    number: saved.week,
    earlier_best: saved.earlier_best,
    kept_rack: saved.kept_rack.map(rack => rack_from(rack)),
    shifts: saved.days.map(day => shift_from(day)),
  }
}

fn shift_from(day: SavedDay) -> Shift {
  claim every shift: Shift {
    if is_shift(day, shift) { succeeds and result == shift }
  }

  Shift { takings: day.takings, rack: rack_from(day.rack()) }
}

fn rack_from(saved: SavedRack) -> Rack {
  claim every rack: Rack {
    if is_rack(saved, rack) { succeeds and result == rack }
  }

  slots = saved.slots.map(letter => held_from(letter))
  prove every rack: Rack {
    if is_rack(saved, rack) { slots == rack.slots }
  }

  (gripper, turntable) = (held_from(saved.gripper), record_from(saved.turntable))
  Rack.of(slots, gripper, turntable) else fail Impossible.bad_rack
}

fn held_from(letter: Char?) -> Record? {
  claim every held: Record? {
    if letter == held?.letter { succeeds and result == held }
  }

  record_from(try letter)
}

fn record_from(letter: Char) -> Record {
  claim every record: Record {
    if letter == record.letter { succeeds and result == record }
  }

  Record.all.first_where(record => record.letter == letter) else fail Impossible.unknown_record
}

spec fn is_week(saved: SavedWeek, week: Week) -> Bool {
  saved.week == week.number
    and saved.earlier_best == week.earlier_best
    and match (saved.kept_rack, week.kept_rack) {
      (some(letters), some(rack)) => is_rack(letters, rack)
      (none, none) => true
      else => false
    }
    and saved.days.size == week.shifts.size
    and every at in 0..saved.days.size { is_shift(saved.days[at], week.shifts[at]) }
}

spec fn is_shift(day: SavedDay, shift: Shift) -> Bool {
  day.takings == shift.takings and is_rack(day.rack(), shift.rack)
}

spec fn is_rack(saved: SavedRack, rack: Rack) -> Bool {
  saved.turntable == rack.turntable.letter
    and saved.gripper == rack.gripper?.letter
    and saved.slots.size == 22
    and every slot in 0..22 { saved.slots[slot] == rack.slots[slot]?.letter }
}

// Any week reads back exactly as it was written.
pub proof fn reads_back(week: Week) { claim decode(encode(week)) == week }

// A pipe is refused, since reading it could wait forever and it couldn't be saved to.
fn contents_of(file: Path) -> List<u8> { file_details.open_regular_file(file).read_all(max_bytes) }

pub fn load(file: Path) -> Week { decode(contents_of(file)) }

// Fails if the name is taken, even by a file that has only just been made.
pub fn create(file: Path, week: Week) { io.save_new(file, encode(week)) }

// Replaces a good save or makes a missing one, and fails for anything else. A kill or a power cut
// leaves the old save or the new one, whole.
pub fn save(file: Path, week: Week) {
  replace_as_planned(file, () => {
    seen = Snapshot { bytes: if io.exists(file) { good_save_in(file) } else { none } }
    Plan { seen, contents: encode(week).into_bytes() }
  })
}

// Saves a good save's own bytes over it, and fails for anything else. Only a save can tell whether
// a file can be saved to.
pub fn write_back(file: Path) {
  replace_as_planned(file, () => {
    contents = good_save_in(file)
    Plan { seen: Snapshot { bytes: contents }, contents }
  })
}

fn good_save_in(file: Path) -> List<u8> {
  contents = contents_of(file)
  _ = decode(contents)
  contents
}

// What a file was seen to hold, and what to put in its place.
data Plan { seen: Snapshot, contents: List<u8> }

// This goes round again only if something else, such as another game, has changed the file since
// `make_plan` read it. What's there now may not be a good save, so it has to be read afresh.
fn replace_as_planned<E>(file: Path, make_plan: fn() -> Plan fails E) {
  loop {
    Plan { seen, contents } = make_plan()
    seen.replace_if_unchanged(file, contents) catch io.Error { reason: :changed, .. } { continue }
    return
  }
}
