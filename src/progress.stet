// Where the player is in a week, and how far its file has fallen behind, if a save has failed.
import ./game { Game, NightNumber }
import ./night { Night }
import ./records { Record }
import ./week { Day, Week }
import ./week_file

// Something that calls for a save, and the number of the week that it happened in.
pub data Milestone { week: NightNumber, event: Event }
pub type Event = began | closed(Day) | replayed(Day)

pub type Progress {
  file: Path,
  pub readonly week: Week,
  // The day whose night or tally is showing, or none on the ledger.
  pub readonly today: Day?,
  // What has happened since the last save that worked, oldest first.
  pub readonly unsaved: List<Milestone> = [],
}

// Takes up the week that the file holds, at its first unfinished day.
pub fn Progress.new(take file: Path, take week: Week) -> Progress {
  today = week.first_unfinished_day()
  Progress { file, week, today }
}

// Today's night, waiting to be opened. Sunday's stays behind the ledger, where it isn't played.
pub fn Progress.game(self) -> Game { @week.game_on(@today else :sunday) }

// There are none on Sunday.
pub fn Progress.tomorrows_favorites(self) -> List<Record> {
  tomorrow = @today?.next() else return []
  copy @week.roster_on(tomorrow).favorites[..]
}

// Whether today has a result, which its next closing would replace.
pub fn Progress.has_closed_today(self) -> Bool { @today != @week.first_unfinished_day() }

pub fn Progress.close_today(edit self, night: Night) {
  day = @today else panic("no night is played on the ledger")
  event: Event = if @has_closed_today() { :replayed(day) } else { :closed(day) }
  @week.finish(day, night)
  @save(event)
}

// Goes from a tally to the next day or the ledger, and from the ledger to a fresh week.
pub fn Progress.move_on(edit self) {
  is_on_ledger = @today is none
  if is_on_ledger { @week = @week.next() }
  @today = @week.first_unfinished_day()
  if is_on_ledger { @save(:began) }
}

// Each save writes the whole week, so one that works makes up for all that failed.
fn Progress.save(edit self, event: Event) {
  week_file.save(@file, @week) catch _ {
    // Whoever loses a day loses its replays with it, so those needn't be listed.
    is_listed = event is :replayed(_) and not @unsaved.is_empty()
    if not is_listed { @unsaved.push(Milestone { week: @week.number, event }) }
    return
  }

  @unsaved.clear()
}
