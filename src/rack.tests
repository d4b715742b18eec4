import random

// Lists the slots, with a dot for an empty one.
fn Rack.letters(self) -> Text { @slots.map(held => "{held?.letter else '.'}").join("") }

test "a record goes from its slot to the turntable, and the used one into any empty slot" {
  var rack = Rack.in_order()
  expect rack.letters() == "BCDEFGHIJKLMNOPQR....." and rack.slot_of(:drive_in) == 2

  rack.grab(2)
  expect rack.gripper == :drive_in and rack.slot_of(:drive_in) is none

  rack.change_record()
  expect rack.turntable == :drive_in and rack.gripper == :open_all_night

  rack.file(20)
  expect rack.letters() == "BC.EFGHIJKLMNOPQR...A." and rack.gripper is none
}

test "a shuffle keeps every record" (seed: u64) {
  var rack = Rack.in_order(), rng = random.new(seed)
  rack.shuffle(edit rng)
  expect rack.letters() != Rack.in_order().letters()
  expect rack.letters().bytes.sorted() == ".....BCDEFGHIJKLMNOPQR".bytes
}
