// Seven nights that share a rack. A Week is all that's saved, and every night of it is opened from
// that alone, so it makes no difference whether the player quit in between.
import random
import ./customers { Roster, follows }
import ./game { Game, NightNumber }
import ./night { Night, Takings, least_takings, most_takings }
import ./rack { Rack }
import ./rules

pub table Day | called: Str {
  monday      | "Monday"
  tuesday     | "Tuesday"
  wednesday   | "Wednesday"
  thursday    | "Thursday"
  friday      | "Friday"
  saturday    | "Saturday"
  sunday      | "Sunday"
}

pub const days_in_week = 7

pub fn Day.next(self) -> Day? { Day.all.get(Int(self) + 1) }

// What a finished day took, and the rack as midnight left it.
pub data Shift { takings: Takings, rack: Rack }

pub type Total = Int where days_in_week * least_takings <= it <= days_in_week * most_takings

pub data Week {
  number: NightNumber,
  // The highest total of the weeks before this one.
  earlier_best: Total? = none,
  // The rack as the last week's Sunday left it. Without one, Monday has its number's shuffled rack.
  kept_rack: Rack? = none,
  // The finished days, from Monday on.
  shifts: List<Shift> = [],
} where shifts.size <= days_in_week

pub fn Week.first_unfinished_day(self) -> Day? { Day.all.get(@shifts.size) }

pub fn Week.takings(self) -> Total {
  claim never panics
  claim result == @shifts.sum(shift => shift.takings)

  @shifts.sum(shift => Int(shift.takings))
}

// It takes nothing but the week's number and the day, so play can't change it.
pub fn roster_on(number: NightNumber, day: Day) -> Roster {
  decreases Int(day)

  if day == :monday { return Roster.usual() }
  var roster = roster_on(number, Day.all[Int(day) - 1]), rng = random.stream(number, Int(day))
  roster.change(edit rng)
  roster
}

pub proof fn regulars_change_each_day(number: NightNumber, today: Day, tomorrow: Day) {
  require Int(tomorrow) == Int(today) + 1
  claim if roster_on(number, today) returns before and roster_on(number, tomorrow) returns after {
    follows(before, after)
  }
}

// That day's night, waiting to be opened. The days before it have to be finished.
pub fn Week.game_on(self, day: Day) -> Game {
  proved require Int(day) <= @shifts.size
  claim rules.is_fresh(result.night) and result.number == (@number + Int(day)) % (1 << 32)
  claim if roster_on(@number, day) returns roster { result.night.roster == roster }
  claim if day != :monday {
    result.night.jukebox.rack == @shifts[Int(day) - 1].rack
  } else if @kept_rack is some(rack) {
    result.night.jukebox.rack == rack
  } else {
    identical(result, Game.new(@number))
  }

  rack = if day == :monday {
    @kept_rack else return Game.new(@number)
  } else {
    @shifts[Int(day) - 1].rack
  }

  Game.with_rack(@number +% u32(Int(day)), rack, roster_on(@number, day))
}

// Enters the night as the first unfinished day, or as a replay that replaces the last finished one.
pub fn Week.finish(edit self, day: Day, night: Night) {
  proved require night.is_closed() and @shifts.size - 1 <= Int(day) <= @shifts.size
  claim self == Week { ..old self, shifts: @shifts }
  claim @shifts
    == (old @shifts)[..Int(day)] + [Shift { takings: night.takings(), rack: night.jukebox.rack }]

  @shifts.truncate(Int(day))
  @shifts.push(Shift { takings: night.takings(), rack: night.jukebox.rack })
}

// The week that follows this finished one, with the rack as Sunday left it.
pub fn Week.next(self) -> Week {
  proved require @shifts.size == days_in_week
  claim result.number == (@number + 7) % (1 << 32) and result.shifts.is_empty()
  claim result.earlier_best == max(@takings(), @earlier_best else @takings())
  claim result.kept_rack == @shifts[6].rack

  best = if @earlier_best is some(earlier) { max(earlier, @takings()) } else { @takings() }
  sunday = @shifts[Int(Day.sunday)]
  Week { number: @number +% days_in_week, earlier_best: best, kept_rack: sunday.rack }
}
