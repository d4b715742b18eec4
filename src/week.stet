// Seven nights that share a rack. A Week is all that's saved, and every night of it is opened from
// that alone, so it makes no difference whether the player quit in between.
import random
import ./customers { Roster }
import ./game { Game, NightNumber }
import ./night { Night, Takings, least_takings, most_takings }
import ./rack { Rack }

pub table Day | called: Str {
  monday      | "Monday"
  tuesday     | "Tuesday"
  wednesday   | "Wednesday"
  thursday    | "Thursday"
  friday      | "Friday"
  saturday    | "Saturday"
  sunday      | "Sunday"
}

pub const days_in_week = 7

pub fn Day.next(self) -> Day? { Day.all.get(Int(self) + 1) }

// What a finished day took, and the rack as midnight left it.
pub data Shift { takings: Takings, rack: Rack }

pub type Total = Int where days_in_week * least_takings <= it <= days_in_week * most_takings

pub data Week {
  number: NightNumber,
  // The highest total of the weeks before this one.
  earlier_best: Total? = none,
  // The finished days, from Monday on.
  shifts: List<Shift> = [],
} where shifts.size <= days_in_week

pub fn Week.first_unfinished_day(self) -> Day? { Day.all.get(@shifts.size) }

pub fn Week.takings(self) -> Total { @shifts.sum(shift => Int(shift.takings)) }

pub fn Week.roster_on(self, day: Day) -> Roster {
  var roster = Roster.usual()
  for later in 1..=Int(day) {
    var rng = random.stream(@number, later)
    roster.change(edit rng)
  }

  roster
}

// That day's night, waiting to be opened. The days before it have to be finished.
pub fn Week.game_on(self, day: Day) -> Game {
  require Int(day) <= @shifts.size

  var game = Game.new(@number +% u32(Int(day)))
  if day != :monday {
    game.night = Night.new(@shifts[Int(day) - 1].rack, @roster_on(day))
  }

  game
}

// Enters the night as the first unfinished day, or as a replay that replaces the last finished one.
pub fn Week.finish(edit self, day: Day, night: Night) {
  require night.is_closed() and @shifts.size - 1 <= Int(day) <= @shifts.size

  @shifts.truncate(Int(day))
  @shifts.push(Shift { takings: night.takings(), rack: night.jukebox.rack })
}

// The fresh week that follows this finished one.
pub fn Week.next(self) -> Week {
  require @shifts.size == days_in_week

  best = if @earlier_best is some(earlier) { max(earlier, @takings()) } else { @takings() }
  Week { number: @number +% days_in_week, earlier_best: best }
}
