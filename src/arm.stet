// How the arm moves along its rail. Speeds are in units of position for each tick.
import ./rack { Slot, slot_count }
import ./ticks { ticks_per_second }

// The turntable is at position 0. It's as wide as two slots, and there's a bumper just past it.
pub const slot_width = 300
const first_slot_position = 2 * slot_width
pub const left_bumper = -slot_width
pub const right_bumper = first_slot_position + slot_count * slot_width

pub const top_speed = 54
const acceleration = 1
const braking = 2
const creep_speed = 15
pub const jam_ticks = 3 * ticks_per_second / 2

pub type Position = Int where left_bumper <= it <= right_bumper
pub type Speed = Int where -top_speed <= it <= top_speed

// A place where the arm can park.
pub type Dock = turntable | slot(Slot)

// A terminal doesn't report a key's release, so the motor keeps doing what it was last told.
pub type Motor = left | right | brake

pub type Arm {
  pub readonly position: Position = 0,
  pub readonly speed: Speed = 0,
  pub readonly motor: Motor = :brake,
  pub readonly jammed_for: Size = 0,
}
  claim if @jammed_for > 0 { @speed == 0 and @motor is :brake }
  claim if @jammed_for > 0 { @position == left_bumper or @position == right_bumper }

pub fn Dock.position(self) -> Position {
  match self {
    :turntable => 0
    :slot(slot) => first_slot_position + slot * slot_width
  }
}

fn nearest_dock(position: Position) -> Dock {
  claim every other: Dock {
    (result.position() - position).abs() <= (other.position() - position).abs()
  }

  if position < first_slot_position / 2 { return :turntable }
  slot = (position - first_slot_position + slot_width / 2) / slot_width
  :slot(slot.clamp(0, slot_count - 1))
}

// How far the arm slides with the brake on: (speed - 2) + (speed - 4) + …
fn braking_distance(speed: Speed) -> Int {
  speed.sign() * ((speed.abs() - 1) * (speed.abs() - 1) / 4)
}

pub fn Arm.new() -> Arm { Arm {} }

pub fn Arm.is_jammed(self) -> Bool { @jammed_for > 0 }

// Where the arm would park if it braked now, or none if it's too late to miss a bumper.
pub fn Arm.landing(self) -> Dock? {
  nearest_dock(try Position.of(@position + braking_distance(@speed)))
}

pub fn Arm.parked_at(self) -> Dock? {
  claim if result is some(dock) {
    @speed == 0 and @position == dock.position() and @landing() == dock
  }

  dock = nearest_dock(@position)
  is_resting = @speed == 0 and @motor is :brake and not @is_jammed()
  if is_resting and @position == dock.position() { dock } else { none }
}

// How long a braking arm needs to park at `dock`: any jam, then the slide, and then the creep.
pub spec fn Arm.ticks_to_park(self, dock: Dock) -> Int {
  creep = (dock.position() - @position - braking_distance(@speed)).abs()
  @jammed_for + @speed.abs().ceil_div(braking) + creep.ceil_div(creep_speed)
}

// The arm is parked when that count runs out, which is within 1.2 s of the end of any jam.
pub proof fn parks_in_time(arm: Arm, dock: Dock) {
  require arm.motor is :brake and arm.landing() == dock
  claim (arm.ticks_to_park(dock) == 0) == (arm.parked_at() == dock)
  claim 0 <= arm.ticks_to_park(dock) - arm.jammed_for <= 48
}

// A jammed arm doesn't respond.
pub fn Arm.set_motor(edit self, motor: Motor) {
  claim @landing() == (old self).landing()

  if not @is_jammed() { @motor = motor }
}

pub fn Arm.tick(edit self) {
  claim -top_speed <= @position - old @position <= top_speed
  claim @motor == old @motor or @jammed_for > 0

  // While the brake is on, the marker stays where it is, and the arm doesn't crash.
  claim if old @motor is :brake and (old self).landing() is some(dock) {
    @motor is :brake and @landing() == dock and @jammed_for <= old @jammed_for
  }

  // It comes one tick closer to parking there.
  claim if old @motor is :brake and (old self).landing() is some(dock) {
    @ticks_to_park(dock) == max((old self).ticks_to_park(dock) - 1, 0)
  }

  if @is_jammed() {
    @jammed_for -= 1
  } else if @motor is :brake and @speed == 0 {
    // Between docks, the arm creeps to the nearest, so a clean stop is a quicker one.
    @position += (nearest_dock(@position).position() - @position).clamp(-creep_speed, creep_speed)
  } else {
    @speed = next_speed(@speed, @motor)
    match Position.of(@position + @speed) {
      some(position) => @position = position
      none => self = crashed_into(if @speed < 0 { left_bumper } else { right_bumper })
    }
  }
}

fn crashed_into(bumper: Position) -> Arm {
  proved require bumper == left_bumper or bumper == right_bumper

  Arm { position: bumper, jammed_for: jam_ticks }
}

// Driving against the arm's motion brakes it first.
fn next_speed(speed: Speed, motor: Motor) -> Speed {
  match motor {
    :left if speed <= 0 => max(speed - acceleration, -top_speed)
    :right if speed >= 0 => min(speed + acceleration, top_speed)
    else => speed.sign() * max(speed.abs() - braking, 0)
  }
}
