// A week as it's kept in its file, which is JSON that names each record by its letter.
import file_details
import io
import json { Json }
import ./game { NightNumber }
import ./night { Takings }
import ./rack { Rack }
import ./records { Record }
import ./week { Shift, Total, Week, days_in_week }

data SavedWeek { week: NightNumber, earlier_best: Total?, days: List<SavedDay> }
data SavedDay { takings: Takings, turntable: Char, gripper: Char?, slots: List<Char?> }

SavedWeek is Json {
  is_saved = true
  writes_null = true
}

// A whole week takes under 4 KB. This keeps a huge file that's named by mistake out of memory.
const max_bytes = 1 << 20

pub type Impossible = too_many_days | unknown_record | bad_rack

pub Impossible is Shown {
  fn text(self) -> LogLine {
    match self {
      :too_many_days => "it has more than seven days"
      :unknown_record => "it names a record that the jukebox doesn't have"
      :bad_rack => "a rack doesn't have 22 slots and each record exactly once"
    }
  }
}

fn encode(week: Week) -> Text { json.pretty(json.encode(saved_week(week))) }

fn saved_week(week: Week) -> SavedWeek {
  claim is_week(result, week)

  SavedWeek { week: week.number, earlier_best: week.earlier_best, days: week.shifts.map(saved_day) }
}

fn saved_day(shift: Shift) -> SavedDay {
  claim is_shift(result, shift)

  SavedDay {
    takings: shift.takings,
    turntable: shift.rack.turntable.letter,
    gripper: shift.rack.gripper?.letter,
    slots: shift.rack.slots.map(held => held?.letter),
  }
}

fn decode(contents: [u8]) -> Week { week_from(json.decode_saved<SavedWeek>(contents)) }

fn week_from(saved: SavedWeek) -> Week {
  claim every week: Week {
    if is_week(saved, week) { succeeds and result == week }
  }

  if saved.days.size > days_in_week { fail Impossible.too_many_days }
  Week {
    number: saved.week,
    earlier_best: saved.earlier_best,
    shifts: saved.days.map(day => shift_from(day)),
  }
}

fn shift_from(day: SavedDay) -> Shift {
  claim every shift: Shift {
    if is_shift(day, shift) { succeeds and result == shift }
  }

  slots = day.slots.map(letter => held_from(letter))
  prove every shift: Shift {
    if is_shift(day, shift) { slots == shift.rack.slots }
  }

  rack =
    Rack.of(slots, held_from(day.gripper), record_from(day.turntable)) else fail Impossible.bad_rack
  Shift { takings: day.takings, rack }
}

fn held_from(letter: Char?) -> Record? {
  claim every held: Record? {
    if letter == held?.letter { succeeds and result == held }
  }

  record_from(try letter)
}

fn record_from(letter: Char) -> Record {
  claim every record: Record {
    if letter == record.letter { succeeds and result == record }
  }

  Record.all.first_where(record => record.letter == letter) else fail Impossible.unknown_record
}

spec fn is_week(saved: SavedWeek, week: Week) -> Bool {
  saved.week == week.number
    and saved.earlier_best == week.earlier_best
    and saved.days.size == week.shifts.size
    and every at in 0..saved.days.size { is_shift(saved.days[at], week.shifts[at]) }
}

spec fn is_shift(day: SavedDay, shift: Shift) -> Bool {
  day.takings == shift.takings
    and day.turntable == shift.rack.turntable.letter
    and day.gripper == shift.rack.gripper?.letter
    and day.slots.size == 22
    and every slot in 0..22 { day.slots[slot] == shift.rack.slots[slot]?.letter }
}

// Any week reads back exactly as it was written.
pub proof fn reads_back(week: Week) { claim decode(encode(week)) == week }

// A pipe is refused, since reading it could wait forever and it couldn't be saved to.
pub fn load(file: Path) -> Week {
  decode(file_details.open_regular_file(file).read_all(max_bytes))
}

// Fails if the name is taken, even by a file that has only just been made.
pub fn create(file: Path, week: Week) { io.save_new(file, encode(week)) }

// A kill or a power cut leaves the old save or the new one, whole.
pub fn save(file: Path, week: Week) { io.save(file, encode(week)) }
