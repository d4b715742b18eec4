// Slot 0 holds Blue Plate Boogie, the slots from 17 on are empty, and the first song lasts 12 s.
fn stocked() -> Jukebox { Jukebox.new(Rack.in_order()) }

// Returns the records that started to play.
fn Jukebox.wait(edit self, ticks: Int) -> List<Record> {
  var started = List<Record>()
  for _ in 0..ticks {
    if @tick() is some(record) { started.push(record) }
  }

  started
}

fn Jukebox.drive_until_marker_is_at(edit self, dock: Dock) {
  @drive(if dock.position() < @arm.position { :left } else { :right })
  while @arm.landing() != dock { _ = @tick() }
}

// Stops on the tick that the arm parks.
fn Jukebox.use_gripper_at(edit self, dock: Dock) {
  @drive_until_marker_is_at(dock)
  @use_gripper()
  while @arm.parked_at() is none { _ = @tick() }
}

test "a cued record starts on the tick that the song ends" {
  var jukebox = stocked()
  jukebox.use_gripper_at(:slot(0))
  jukebox.use_gripper_at(:turntable)
  expect jukebox.is_cued() and jukebox.rack.gripper == :blue_plate

  expect jukebox.wait(jukebox.song_left - 1).is_empty()
  expect jukebox.tick() == :blue_plate and jukebox.song_left == 10 * ticks_per_second
  expect jukebox.rack.gripper == :open_all_night and not jukebox.is_cued()
}

test "a late record starts as soon as the arm parks" {
  var jukebox = stocked()
  jukebox.use_gripper_at(:slot(3))
  _ = jukebox.wait(20 * ticks_per_second)
  expect jukebox.is_silent()

  jukebox.use_gripper_at(:turntable)
  expect jukebox.rack.turntable == :eggs_over_easy and not jukebox.is_silent()
}

test "braking calls off a cue" {
  var jukebox = stocked()
  jukebox.use_gripper_at(:slot(0))
  jukebox.use_gripper_at(:turntable)
  jukebox.drive(:brake)
  expect jukebox.wait(20 * ticks_per_second).is_empty() and jukebox.is_silent()
}

test "a record can be filed in an empty slot, but not in a full one" {
  var jukebox = stocked()
  jukebox.use_gripper_at(:slot(0))
  jukebox.use_gripper_at(:slot(5))
  expect jukebox.rack.gripper == :blue_plate and jukebox.rack.slots[5] == :gravy_train
  expect not jukebox.is_armed

  jukebox.use_gripper_at(:slot(19))
  expect jukebox.rack.gripper is none and jukebox.rack.slots[19] == :blue_plate
}

test "an empty gripper does nothing at an empty slot or the turntable" {
  var jukebox = stocked()
  jukebox.use_gripper_at(:slot(18))
  jukebox.use_gripper_at(:turntable)
  expect jukebox.wait(20 * ticks_per_second).is_empty() and jukebox.rack == Rack.in_order()
}

test "braking too late grabs the wrong record" {
  var jukebox = stocked()
  jukebox.drive_until_marker_is_at(:slot(10))
  _ = jukebox.wait(8)
  jukebox.use_gripper()
  _ = jukebox.wait(60)
  expect jukebox.rack.gripper == Rack.in_order().slots[11]
}

test "during a reach, a second tap is ignored and a drive key is remembered" {
  var jukebox = stocked()
  jukebox.use_gripper_at(:slot(0))
  jukebox.use_gripper()
  jukebox.drive(:right)
  _ = jukebox.wait(reach_ticks)
  expect jukebox.arm.speed == 0 and jukebox.rack.gripper == :blue_plate

  _ = jukebox.tick()
  expect jukebox.arm.speed == 1
}

test "a crash calls off the gripper" {
  var jukebox = stocked()
  jukebox.use_gripper_at(:slot(10))
  jukebox.drive(:left)
  while jukebox.arm.landing() is not none { _ = jukebox.tick() }
  jukebox.use_gripper()
  expect jukebox.wait(20 * ticks_per_second).is_empty() and jukebox.arm.parked_at() == :turntable
}

test "the gripper ignores its key to the very end of a jam" {
  var jukebox = stocked()
  jukebox.use_gripper_at(:slot(0))
  jukebox.drive(:left)
  while jukebox.arm.jammed_for != 1 { _ = jukebox.tick() }
  jukebox.use_gripper()
  expect jukebox.wait(20 * ticks_per_second).is_empty()
}
