import ./arm { Dock, slot_width }
import ./wording

// Slot 0 holds Blue Plate Boogie, which lasts 10 s, and the opening song lasts 12 s.
fn quiet_night() -> Night { Night.new(Rack.in_order(), Roster.usual()) }

fn Night.run_to_second(edit self, second: Int) {
  while @ticks < second * ticks_per_second { @tick() }
}

fn Night.use_gripper_at(edit self, dock: Dock) {
  @drive(if dock.position() < @jukebox.arm.position { :left } else { :right })
  while @jukebox.arm.landing() != dock { @tick() }
  @use_gripper()
  while @jukebox.arm.parked_at() is none { @tick() }
}

test "a record that's cued in time leaves no silence, and earns from all who asked for it" {
  var night = quiet_night()
  night.ask(:mabel, :blue_plate)
  night.ask(:duke, :nickel)
  night.ask(:nurse, :blue_plate)
  night.use_gripper_at(:slot(0))
  night.use_gripper_at(:turntable)
  expect night.audience is none and night.travel == 4 * slot_width

  night.run_to_second(22)
  expect night.silent_ticks == 0 and night.wrong_songs == 0 and night.takings() == 200
  expect (night.audience else []).map(request => request.customer) == [:mabel, :nurse]
  expect night.requests.waiting.map(request => (request.customer, request.tip())) == [(:duke, 70)]
}

test "silence and a wrong song both come out of the tips" {
  var night = quiet_night()
  night.ask(:duke, :nickel)
  night.use_gripper_at(:slot(0))
  night.use_gripper_at(:turntable)
  night.run_to_second(25)
  expect night.wrong_songs == 1 and night.silent_ticks == 3 * ticks_per_second
  expect night.takings() == -80 and night.requests.waiting.size == 1
}

test "a request for the record in the gripper counts, even after it's cued" {
  var night = quiet_night()
  night.use_gripper_at(:slot(0))
  night.use_gripper_at(:turntable)
  night.ask(:duke, :blue_plate)
  night.run_to_second(13)
  expect night.wrong_songs == 0 and night.takings() == 100
}

test "the diner closes after four minutes, and then nothing changes" {
  var night = quiet_night()
  night.run_to_second(239)
  expect not night.is_closed()

  night.run_to_second(240)
  expect night.is_closed() and night.silent_ticks == 228 * ticks_per_second

  at_closing = copy night
  night.ask(:duke, :nickel)
  night.drive(:right)
  night.use_gripper()
  night.tick()
  expect night == at_closing
}

test "the fine is a cent for each tenth of a second that the tally shows" {
  var night = quiet_night()
  while not night.is_closed() {
    night.tick()
    expect wording.seconds(night.silent_ticks)
      == "{night.silence_fine() / 10}.{night.silence_fine() % 10}s"
  }
}
