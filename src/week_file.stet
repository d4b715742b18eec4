// A week as it's kept in its file, which is JSON that names each record by its letter.
import file_details
import io
import json { Json }
import ./game { NightNumber }
import ./night { Takings }
import ./rack { Rack }
import ./records { Record }
import ./week { Shift, Total, Week, days_in_week }

data SavedWeek { week: NightNumber, earlier_best: Total?, days: List<SavedDay> }
data SavedDay { takings: Takings, turntable: Char, gripper: Char?, slots: List<Char?> }

SavedWeek is Json {
  is_saved = true
  writes_null = true
}

// A whole week takes under 4 KB. This keeps a huge file that's named by mistake out of memory.
const max_bytes = 1 << 20

pub type Impossible = too_many_days | unknown_record | bad_rack

pub Impossible is Shown {
  fn text(self) -> LogLine {
    match self {
      :too_many_days => "it has more than seven days"
      :unknown_record => "it names a record that the jukebox doesn't have"
      :bad_rack => "a rack doesn't have 22 slots and each record exactly once"
    }
  }
}

fn encode(week: Week) -> Text {
  days = week.shifts.map(saved_day)
  json.pretty(json.encode(SavedWeek { week: week.number, earlier_best: week.earlier_best, days }))
}

fn saved_day(shift: Shift) -> SavedDay {
  SavedDay {
    takings: shift.takings,
    turntable: shift.rack.turntable.letter,
    gripper: shift.rack.gripper?.letter,
    slots: shift.rack.slots.map(held => held?.letter),
  }
}

fn decode(contents: [u8]) -> Week {
  saved = json.decode_saved<SavedWeek>(contents)
  if saved.days.size > days_in_week { fail Impossible.too_many_days }
  Week {
    number: saved.week,
    earlier_best: saved.earlier_best,
    shifts: saved.days.map(day => shift_from(day)),
  }
}

fn shift_from(day: SavedDay) -> Shift {
  slots = day.slots.map(letter => held_from(letter))
  rack =
    Rack.of(slots, held_from(day.gripper), record_from(day.turntable)) else fail Impossible.bad_rack
  Shift { takings: day.takings, rack }
}

fn held_from(letter: Char?) -> Record? { record_from(try letter) }

fn record_from(letter: Char) -> Record {
  Record.all.first_where(record => record.letter == letter) else fail Impossible.unknown_record
}

// A pipe is refused, since reading it could wait forever and it couldn't be saved to.
pub fn load(file: Path) -> Week {
  decode(file_details.open_regular_file(file).read_all(max_bytes))
}

// Fails if the name is taken, even by a file that has only just been made.
pub fn create(file: Path, week: Week) { io.save_new(file, encode(week)) }

// A kill or a power cut leaves the old save or the new one, whole.
pub fn save(file: Path, week: Week) { io.save(file, encode(week)) }
