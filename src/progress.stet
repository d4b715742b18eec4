// Where the player is in a week, and how far its file has fallen behind, if a save has failed.
import ./customers { Roster }
import ./game { Game, NightNumber }
import ./night { Night }
import ./records { Record }
import ./rules
import ./week { Day, Shift, Week, roster_on }
import ./week_file

// Something that calls for a save, and the number of the week that it happened in.
pub data Milestone { week: NightNumber, event: Event }
pub type Event = began | closed(Day) | replayed(Day)

pub type Progress {
  file: Path,
  pub readonly week: Week,
  // The day whose night or tally is showing, or none on the ledger.
  pub readonly today: Day?,
  // What has happened since the last save that worked, oldest first.
  pub readonly unsaved: List<Milestone> = [],
}
  // Today is the last finished day or the first unfinished one, and the ledger follows all seven.
  claim match @today {
    some(day) => @week.shifts.size - 1 <= Int(day) <= @week.shifts.size
    none => @week.shifts.size == 7
  }

// Takes up the week that the file holds, at its first unfinished day.
pub fn Progress.new(take file: Path, take week: Week) -> Progress {
  claim result.week == week and result.today == Day.all.get(week.shifts.size)
  claim result.unsaved.is_empty()

  today = week.first_unfinished_day()
  Progress { file, week, today }
}

// Today's night, waiting to be opened. Sunday's stays behind the ledger, where it isn't played.
pub fn Progress.game(self) -> Game {
  claim rules.is_fresh(result.night)
  claim @opens_with(result)

  @week.game_on(@today else :sunday)
}

// This is the game that the week alone gives for today, which has yesterday's rack, if any.
pub spec fn Progress.opens_with(self, game: Game) -> Bool {
  day = @today else return true
  left = if day == :monday { @week.kept_rack } else { some(@week.shifts[Int(day) - 1].rack) }
  (left is none or left == game.night.jukebox.rack)
    and if @week.game_on(day) returns opening { identical(game, opening) }
}

// Sunday is followed by the next week's Monday, which has the usual regulars.
pub fn Progress.tomorrows_favorites(self) -> List<Record> {
  roster = if @today?.next() is some(day) { roster_on(@week.number, day) } else { Roster.usual() }
  copy roster.favorites[..]
}

// Whether today has a result, which its next closing would replace.
pub fn Progress.has_closed_today(self) -> Bool { @today != @week.first_unfinished_day() }

// Whether something has happened that the file doesn't hold.
pub fn Progress.is_behind(self) -> Bool { not @unsaved.is_empty() }

pub fn Progress.close_today(edit self, night: Night) {
  proved require night.is_closed() and @today is not none
  claim @today == old @today and @week == Week { ..old @week, shifts: @week.shifts }
  claim @today is some(day)
    and @week.shifts
      == (old @week.shifts)[..Int(day)]
        + [Shift { takings: night.takings(), rack: night.jukebox.rack }]

  // The week is saved as it now stands, and counts as unsaved exactly if that fails.
  claim week_file.save called
  claim every week_file.save(file, week) returned _ { file == @file and week == @week }
  claim @unsaved.is_empty() == week_file.save returned _

  day = @today else panic("no night is played on the ledger")
  event: Event = if @has_closed_today() { :replayed(day) } else { :closed(day) }
  @week.finish(day, night)
  @save_after(event)
}

// Goes from a tally to the next day or the ledger, and from the ledger to the next week.
pub fn Progress.move_on(edit self) {
  claim @today == Day.all.get(@week.shifts.size)
  claim if old @today is none { @today == :monday }
  claim if old @today is none {
    @week == (old @week).next() and @unsaved.is_empty() == week_file.save returned _
  } else {
    @week == old @week and @unsaved == old @unsaved
  }

  claim (week_file.save called) == (old @today is none)
  claim every week_file.save(file, week) returned _ { file == @file and week == @week }

  is_on_ledger = @today is none
  if is_on_ledger { @week = @week.next() }
  @today = @week.first_unfinished_day()
  if is_on_ledger { @save_after(:began) }
}

// Lists the event as unsaved, where it stays only if the save fails.
fn Progress.save_after(edit self, event: Event) {
  // Whoever loses a day loses its replays with it, so those needn't be listed.
  is_listed = event is :replayed(_) and @is_behind()
  if not is_listed { @unsaved.push(Milestone { week: @week.number, event }) }
  @catch_up()
}

// Saves the week if its file is behind. Each save writes the whole week, so one that works makes up
// for all that failed. The week has only finished days, so a night in play isn't saved.
pub fn Progress.catch_up(edit self) {
  claim @week == old @week and @today == old @today
  claim (week_file.save called) == not (old @unsaved).is_empty()
  claim every week_file.save(file, week) returned _ { file == @file and week == @week }
  claim if week_file.save returned _ { @unsaved.is_empty() } else { identical(self, old self) }

  if not @is_behind() { return }

  // The screen says "Not saved", whatever the cause.
  week_file.save(@file, @week) catch _ { return }
  @unsaved.clear()
}
