// Where the records are, and the three ways that the gripper can move one.
import random { Rng }
import ./records { Record }

pub const slot_count = 22

// Slot 0 is the nearest to the turntable.
pub type Slot = Int where 0 <= it < slot_count

// A record stays on the turntable until it's swapped for another, so that's never empty.
pub type Rack {
  pub readonly slots: List<Record?>,
  pub readonly gripper: Record?,
  pub readonly turntable: Record,
} where slots.size == slot_count
  // Every record is in exactly one slot, in the gripper or on the turntable.
  claim every record: Record {
    @slots.count_of(record) + Int(@gripper == record) + Int(@turntable == record) == 1
  }

// The first record is on the turntable, and the rest are in order, with the empty slots last.
pub fn Rack.in_order() -> Rack {
  slots: List<Record?> = List.filled_by(slot_count, slot => Record.all.get(slot + 1))
  Rack { slots, gripper: none, turntable: :open_all_night }
}

// Returns none unless there's an item for each slot, and every record is in exactly one place.
pub fn Rack.of(take slots: List<Record?>, gripper: Record?, turntable: Record) -> Rack? {
  claim (result is not none)
    == (slots.size == 22 and every record: Record {
      slots.count_of(record) + Int(gripper == record) + Int(turntable == record) == 1
    })

  claim if result is some(rack) {
    rack.slots == slots and rack.gripper == gripper and rack.turntable == turntable
  }

  // Rack's claim counts with `count_of`, which only claims can call. The code below has to use
  // `count`, and the prover needs to be shown that the two agree.
  prove every record: Record {
    slots.count(held => held == some(record)) == slots.count_of(record)
  } by {
    counts_agree(slots, record)
  }

  has_each_once = Record.all.all(record => {
    slots.count(held => held == some(record)) + Int(gripper == record) + Int(turntable == record)
      == 1
  })

  if slots.size == slot_count and has_each_once { Rack { slots, gripper, turntable } } else { none }
}

// This is a lemma of its own because it takes induction over the slots.
proof fn counts_agree(slots: [Record?], record: Record) {
  claim slots.count(held => held == some(record)) == slots.count_of(record)
}

pub fn Rack.shuffle(edit self, edit rng: Rng) { rng.shuffle(edit @slots) }

// Returns none if the record is in the gripper or on the turntable.
pub fn Rack.slot_of(self, record: Record) -> Slot? {
  Slot.of(try @slots.find_where(held => held == record))
}

pub fn Rack.grab(edit self, slot: Slot) {
  require @gripper is none
  claim @gripper == (old @slots)[slot] and @slots == (old @slots).with_item_at(slot, none)
  claim @turntable == old @turntable

  @gripper = @slots[slot].take()
}

pub fn Rack.file(edit self, slot: Slot) {
  require @slots[slot] is none
  claim @gripper is none and @slots == (old @slots).with_item_at(slot, old @gripper)
  claim @turntable == old @turntable

  @slots[slot] = @gripper.take()
}

// Puts the gripper's record on the turntable, and lifts off the one that was there.
pub fn Rack.change_record(edit self) {
  require @gripper is not none
  claim old @gripper == @turntable and @gripper == old @turntable and @slots == old @slots

  next = @gripper else panic("the gripper holds a record")
  @gripper = replace(edit @turntable, next)
}
