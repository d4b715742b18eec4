fn Arm.run(edit self, motor: Motor, ticks: Int) {
  @set_motor(motor)
  for _ in 0..ticks { @tick() }
}

test "the arm starts at the turntable, and gathers speed up to its limit" {
  var arm = Arm.new()
  expect arm.parked_at() == :turntable

  arm.run(:right, 4)
  expect arm.speed == 4 and arm.position == 1 + 2 + 3 + 4 and arm.parked_at() is none

  arm.run(:right, 70)
  expect arm.speed == top_speed
}

test "at top speed, the arm slides past two slots before it stops" {
  var arm = Arm { position: Dock.slot(5).position(), speed: top_speed }
  expect arm.landing() == :slot(7)

  arm.run(:brake, ticks_per_second)
  expect arm.parked_at() == :slot(7)
}

test "driving the other way brakes first, and then turns around" {
  var arm = Arm { position: 3000, speed: 20 }
  arm.run(:left, 10)
  expect arm.speed == 0 and arm.position == 3090

  arm.run(:left, 3)
  expect arm.speed == -3
}

test "from every place and speed, braking parks the arm at its marker or hits a bumper" {
  for position in left_bumper..=right_bumper by 7 {
    for speed in -top_speed..=top_speed {
      var arm = Arm { position, speed }
      landing = arm.landing()
      arm.run(:brake, 50)
      expect arm.parked_at() == landing and arm.is_jammed() == (landing is none)
    }
  }
}

test "a crash jams the arm for a second and a half, and then it creeps off the bumper" {
  (motor, dock) = each((Motor.left, Dock.turntable), (Motor.right, Dock.slot(slot_count - 1)))
  var arm = Arm.new()
  while not arm.is_jammed() { arm.run(motor, 1) }
  bumper = arm.position

  arm.run(if motor is :left { :right } else { :left }, 60)
  expect arm.position == bumper and not arm.is_jammed()

  arm.run(:brake, 20)
  expect arm.parked_at() == dock
}
