// A player for the tests, who serves the oldest request first and can only use the game's keys.
import ./arm { Dock, Motor }
import ./customers { Customer }
import ./game { Game }
import ./night { Night }
import ./rack { Slot, slot_count }
import ./records { Record }

// Where used records go. A `thoughtful` player keeps the nearest slots for the regulars' favorites.
pub type Filing = thoughtful | farthest

pub type Press = drive(Motor) | gripper

fn is_in_demand(record: Record, minute: Int) -> Bool {
  Customer.all.any(customer => customer.favorite == record and customer.leaves > minute + 20)
}

fn slot_for(used: Record, next: Slot, night: Night, filing: Filing) -> Slot? {
  slots = night.jukebox.rack.slots
  empty = List.filled_by(slot_count, slot => slot).filter(slot => slots[slot] is none)
  Slot.of(try match filing {
    :farthest => empty.last()
    :thoughtful if is_in_demand(used, night.minute()) => empty.first()
    :thoughtful => empty.min_by(slot => (slot - next).abs())
  })
}

fn destination(night: Night, filing: Filing) -> Dock? {
  rack = night.jukebox.rack
  wanted = try night.requests.waiting.first()?.record
  next = rack.slot_of(wanted) else return :turntable
  :slot(if rack.gripper is some(used) { try slot_for(used, next, night, filing) } else { next })
}

pub fn next_press(night: Night, filing: Filing) -> Press? {
  jukebox = night.jukebox
  if jukebox.is_armed or jukebox.reaching_for > 0 { return none }

  dock = try destination(night, filing)
  if jukebox.arm.landing() == dock { return :gripper }
  :drive(if dock.position() < jukebox.arm.position { :left } else { :right })
}

// Like a person, it takes `thinking_ticks` to set off again after each stop.
pub fn play_until(edit game: Game, minute: Int, filing: Filing, thinking_ticks: Int) {
  var rested = 0
  while game.night.minute() < minute {
    is_resting = game.night.jukebox.arm.parked_at() is not none
    rested = if is_resting { rested + 1 } else { 0 }
    if not is_resting or rested > thinking_ticks {
      match next_press(game.night, filing) {
        some(:drive(motor)) => game.night.drive(motor)
        some(:gripper) => game.night.use_gripper()
        none => {}
      }
    }

    game.tick()
  }
}
