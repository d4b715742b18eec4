// The machine: the arm moves records around the rack while the turntable plays.
import ./arm { Arm, Dock, Motor, top_speed }
import ./rack { Rack, Slot }
import ./records { Record }
import ./ticks { ticks_per_second }

// The arm can't move for this long after the gripper has moved a record.
pub const reach_ticks = 12

// What the gripper would do at a dock, or why it can do nothing there.
pub type Action = grab(Slot) | file(Slot) | play | slot_is_empty | slot_is_taken | nothing_to_play

pub type Jukebox {
  pub readonly rack: Rack,
  pub readonly arm: Arm,
  // Ticks until the song has faded.
  pub readonly song_left: Size,
  // The gripper will act as soon as it can.
  pub readonly is_armed: Bool = false,
  pub readonly reaching_for: Size = 0,
}
  // The gripper is never armed during a jam or a reach, and the arm stands at a dock for a reach.
  claim if @is_armed {
    @arm.jammed_for == 0 and @reaching_for == 0 and @arm.motor is :brake
  }
  claim if @reaching_for > 0 {
    @arm.speed == 0
      and @arm.jammed_for == 0
      and @arm.landing() is some(dock)
      and @arm.position == dock.position()
  }
  // A jammed arm ignores every key.
  claim every method except [tick] {
    if old @arm.jammed_for > 0 { self == old self }
  }

pub fn song_ticks(record: Record) -> Size { record.seconds * ticks_per_second }

// The record on the turntable has just started.
pub fn Jukebox.new(take rack: Rack) -> Jukebox {
  song_left = song_ticks(rack.turntable)
  Jukebox { rack, arm: Arm.new(), song_left }
}

pub fn Jukebox.is_silent(self) -> Bool { @song_left == 0 }

// The arm is waiting at the turntable, and will change the record when the song ends.
pub fn Jukebox.is_cued(self) -> Bool {
  @is_armed and @arm.parked_at() == :turntable and @rack.gripper is not none
}

fn Jukebox.can_use_gripper(self) -> Bool { @reaching_for == 0 and not @arm.is_jammed() }

// What `use_gripper` would lead to now, or none if it would be ignored or the arm would crash.
pub fn Jukebox.next_action(self) -> Action? {
  if @can_use_gripper() { @action_at(try @arm.landing()) } else { none }
}

fn Jukebox.action_at(self, dock: Dock) -> Action {
  is_holding = @rack.gripper is not none
  match dock {
    :turntable => if is_holding { :play } else { :nothing_to_play }
    :slot(slot) if @rack.slots[slot] is none => if is_holding {
      :file(slot)
    } else {
      :slot_is_empty
    }
    :slot(slot) => if is_holding { :slot_is_taken } else { :grab(slot) }
  }
}

// Driving or braking calls off whatever the gripper was about to do.
pub fn Jukebox.drive(edit self, motor: Motor) {
  claim @rack == old @rack and @song_left == old @song_left

  @arm.set_motor(motor)
  @is_armed = false
}

// Brakes, and has the gripper act wherever the arm parks. That's ignored in the middle of a reach,
// so that a double tap doesn't put back the record that was just grabbed.
pub fn Jukebox.use_gripper(edit self) {
  claim @rack == old @rack and @song_left == old @song_left

  @arm.set_motor(:brake)
  if @can_use_gripper() { @is_armed = true }
}

// Returns the record that started to play, if one did.
pub fn Jukebox.tick(edit self) -> Record? {
  // A song is never cut short, and a cued record follows it with no gap.
  claim if result is some(record) { @song_left == record.seconds * ticks_per_second }
  claim if old @song_left > 1 { result is none and @song_left == old @song_left - 1 }
  claim if (old self).is_cued() {
    not @is_silent() and if old @song_left > 1 { @is_cued() } else { result == old @rack.gripper }
  }

  // The turntable changes only when a song starts, and there's no music without one.
  claim match result {
    some(record) => old @rack.gripper == record and @rack.turntable == record
    none => @rack.turntable == old @rack.turntable and @song_left == max(old @song_left - 1, 0)
  }

  // Records move only where the arm is standing still.
  claim every slot: Slot {
    @rack.slots[slot] == (old @rack.slots)[slot] or @arm.parked_at() == :slot(slot)
  }

  claim result is none or @arm.parked_at() == :turntable
  claim -top_speed <= @arm.position - old @arm.position <= top_speed

  // A braking arm keeps its marker, and comes one tick closer to parking there.
  claim if old @arm.motor is :brake and (old @arm).landing() is some(dock) {
    @arm.motor is :brake
      and @arm.landing() == dock
      and @arm.jammed_for <= old @arm.jammed_for
      and @arm.ticks_to_park(dock) == max((old @arm).ticks_to_park(dock) - 1, 0)
  }

  // Each record that it moves holds the arm for 0.3 s.
  claim if @rack != old @rack { 10 * @reaching_for == 3 * ticks_per_second }

  // Only a crash changes the motor, and the gripper never acts unless it was told to.
  claim @arm.motor == old @arm.motor or @arm.jammed_for > 0
  claim if not old @is_armed { @rack == old @rack and not @is_armed }

  if @song_left > 0 { @song_left -= 1 }
  if @reaching_for > 0 { @reaching_for -= 1 } else { @arm.tick() }

  // A crash shakes the gripper out of what it was about to do.
  if @arm.is_jammed() { @is_armed = false }
  if not @is_armed { return none }

  action = @action_at(try @arm.parked_at())
  if action is :play and not @is_silent() { return none }

  @is_armed = false
  match action {
    :grab(slot) => @rack.grab(slot)
    :file(slot) => @rack.file(slot)
    :play => {
      @rack.change_record()
      @song_left = song_ticks(@rack.turntable)
    }
    :slot_is_empty | :slot_is_taken | :nothing_to_play => return none
  }

  @reaching_for = reach_ticks
  if action is :play { @rack.turntable } else { none }
}
