// Players for the tests, who can only use the game's keys. One serves the oldest request first, and
// the other is erratic.
import random { Rng }
import ./arm { Dock, Motor }
import ./game { Game }
import ./night { Night }
import ./rack { Slot, slot_count }
import ./records { Record }

// Where used records go. A `thoughtful` player keeps the nearest slots for the regulars' favorites.
pub type Filing = thoughtful | farthest

pub type Press = drive(Motor) | gripper

fn is_in_demand(record: Record, night: Night) -> Bool {
  night.roster.fan_of(record, night.minute() + 20) is not none
}

fn slot_for(used: Record, next: Slot, night: Night, filing: Filing) -> Slot? {
  slots = night.jukebox.rack.slots
  empty = List.filled_by(slot_count, slot => slot).filter(slot => slots[slot] is none)
  Slot.of(try match filing {
    :farthest => empty.last()
    :thoughtful if is_in_demand(used, night) => empty.first()
    :thoughtful => empty.min_by(slot => (slot - next).abs())
  })
}

fn destination(night: Night, wanted: Record, filing: Filing) -> Dock? {
  rack = night.jukebox.rack
  next = rack.slot_of(wanted) else return :turntable
  :slot(if rack.gripper is some(used) { try slot_for(used, next, night, filing) } else { next })
}

fn next_press(night: Night, wanted: Record, filing: Filing) -> Press? {
  jukebox = night.jukebox
  if jukebox.is_armed or jukebox.reaching_for > 0 { return none }

  dock = try destination(night, wanted, filing)
  if jukebox.arm.landing() == dock { return :gripper }
  :drive(if dock.position() < jukebox.arm.position { :left } else { :right })
}

fn work_toward(edit night: Night, wanted: Record, filing: Filing) {
  match next_press(night, wanted, filing) {
    some(:drive(motor)) => night.drive(motor)
    some(:gripper) => night.use_gripper()
    none => {}
  }
}

// Like a person, it takes `thinking_ticks` to set off again after each stop.
pub fn play_until(edit game: Game, minute: Int, filing: Filing, thinking_ticks: Int) {
  var rested = 0
  while game.night.minute() < minute {
    is_resting = game.night.jukebox.arm.parked_at() is not none
    rested = if is_resting { rested + 1 } else { 0 }
    oldest = game.night.requests.waiting.first()?.record
    if (not is_resting or rested > thinking_ticks) and oldest is some(wanted) {
      work_toward(edit game.night, wanted, filing)
    }

    game.tick()
  }
}

// The chance that each song is picked with no regard to the line, and that a nap comes before it.
pub table Habits | mistakes: F64 | naps: F64 {
  careful        | 0.0           | 0.0
  sloppy         | 0.3           | 0.3
  deaf           | 1.0           | 0.0
  sleepy         | 0.0           | 1.0
}

// Serves the line in any order, and naps for up to 40 s while the arm runs into a bumper.
pub type Erratic { habits: Habits, rng: Rng, wanted: Record? = none, wakes_at: Int = 0 }

pub fn Erratic.new(habits: Habits, seed: u64) -> Erratic {
  Erratic { habits, rng: random.new(seed) }
}

pub fn Erratic.play_tick(edit self, edit game: Game) {
  if @wanted is none or @wanted == game.night.jukebox.rack.turntable { @plan(edit game.night) }
  if game.night.ticks >= @wakes_at and @wanted is some(wanted) {
    work_toward(edit game.night, wanted, :thoughtful)
  }

  game.tick()
}

fn Erratic.plan(edit self, edit night: Night) {
  is_mistake = @rng.chance(@habits.mistakes)
  @wanted = if is_mistake {
    @rng.choice(Record.all)
  } else {
    @rng.choice(night.requests.waiting)?.record
  }

  if @rng.chance(@habits.naps) {
    @wakes_at = night.ticks + @rng.below(1600)
    night.drive(if @rng.chance(0.5) { :left } else { :right })
  }
}
