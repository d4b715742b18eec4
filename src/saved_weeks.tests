// Weeks for tests to start from, as the game saves them. test/sample_saves.stet has some as text.
import ./game { Game, NightNumber }
import ./week { Shift, Week }
import ./week_file

// A file's first week, after this many days in which nothing was played. Each took -$22.80.
pub fn idle_week(days: Size, number: NightNumber = 42) -> Week {
  shift = Shift { takings: -2280, rack: Game.new(number).night.jukebox.rack }
  Week { number, shifts: List.filled(days, shift) }
}

pub fn save_idle_week(file: Path, days: Size, number: NightNumber = 42) {
  week_file.create(file, idle_week(days, number))
}
