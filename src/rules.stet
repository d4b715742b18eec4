// The rules of a night, as comparisons of it before and after one step, such as a key or a
// tick. Night, Game and the view each claim them, so no layer can undo what the one below it keeps.
// They read fields, and call as little of the game's own code as they can. The rules of the
// keys are in key_rules.stet, and a week's are in week_rules.stet.
import ./arm { Dock, left_bumper, right_bumper, top_speed }
import ./night { Night }
import ./rack { Slot }
import ./records { Record }
import ./requests { as_made }

pub spec fn are_kept(before: Night, after: Night) -> Bool {
  keeps_time(before, after)
    and after.roster == before.roster
    and plays_songs_in_full(before, after)
    and serves_whoever_waited(before, after)
    and keeps_honest_tally(before, after)
    and moves_arm_in_time(before, after)
    and moves_records_at_rest(before, after)
}

// A night that's yet to begin has a clean tally, an empty line and a whole song. Its arm is parked
// at the turntable, with no jam, cue or waiting Space.
pub spec fn is_fresh(night: Night) -> Bool {
  night.ticks == 0
    and night.silent_ticks == 0
    and night.wrong_songs == 0
    and night.requests.waiting.is_empty()
    and night.requests.served.is_empty()
    and night.jukebox.song_left == night.jukebox.rack.turntable.seconds * 40
    and is_standing_at(night, :turntable)
    and not night.jukebox.is_armed
    and night.jukebox.reaching_for == 0
}

spec fn elapsed(before: Night, after: Night) -> Int { after.ticks - before.ticks }

spec fn starts_song(before: Night, after: Night) -> Bool {
  after.jukebox.rack.turntable != before.jukebox.rack.turntable
}

// A step takes at most one tick, and nothing changes after four minutes of 40 ticks a second.
spec fn keeps_time(before: Night, after: Night) -> Bool {
  if before.ticks >= 4 * 60 * 40 { after == before } else { 0 <= elapsed(before, after) <= 1 }
}

// A song runs down with the clock, and the next starts from its beginning once that one is over.
spec fn plays_songs_in_full(before: Night, after: Night) -> Bool {
  left = max(before.jukebox.song_left - elapsed(before, after), 0)
  if starts_song(before, after) {
    left == 0 and after.jukebox.song_left == after.jukebox.rack.turntable.seconds * 40
  } else {
    after.jukebox.song_left == left
  }
}

// A song serves all who were waiting for it and nobody else, and the others keep their places. A
// request may be made in the same step, so it may follow those in either list.
spec fn serves_whoever_waited(before: Night, after: Night) -> Bool {
  (was, now) = (before.requests, after.requests)
  if not starts_song(before, after) {
    return now.served == was.served
      and was.waiting.is_prefix_of(now.waiting)
      and after.audience == before.audience
  }

  song = after.jukebox.rack.turntable
  answered = was.waiting.filter(request => request.record == song)
  others = was.waiting.filter(request => request.record != song)
  (was.served + answered).is_prefix_of(now.served)
    and others.map(as_made).is_prefix_of(now.waiting.map(as_made))
    and after.audience is some(audience)
    and now.served == was.served + audience
    and every request in audience { request.record == song }
}

// Silence is time that begins with no song, and a wrong song is one that serves nobody.
spec fn keeps_honest_tally(before: Night, after: Night) -> Bool {
  silence = if before.jukebox.song_left == 0 { elapsed(before, after) } else { 0 }
  serves_nobody = after.requests.served.size == before.requests.served.size
  after.silent_ticks == before.silent_ticks + silence
    and after.wrong_songs == before.wrong_songs + Int(starts_song(before, after) and serves_nobody)
}

// The arm never jumps, its travel is counted, and a jam or a reach holds it for the full time.
spec fn moves_arm_in_time(before: Night, after: Night) -> Bool {
  (was, now) = (before.jukebox, after.jukebox)
  ticks = elapsed(before, after)
  distance = (now.arm.position - was.arm.position).abs()
  distance <= top_speed * ticks
    and after.travel == before.travel + distance
    and (was.arm.jammed_for == 0
      or distance == 0 and now.arm.jammed_for == was.arm.jammed_for - ticks)
    and (was.reaching_for == 0 or distance == 0 and now.reaching_for == was.reaching_for - ticks)
}

// A slot or the turntable changes only while the arm is standing at it.
spec fn moves_records_at_rest(before: Night, after: Night) -> Bool {
  (was, now) = (before.jukebox.rack, after.jukebox.rack)
  (was.turntable == now.turntable or is_standing_at(after, :turntable)) and every slot: Slot {
    was.slots[slot] == now.slots[slot] or is_standing_at(after, :slot(slot))
  }
}

spec fn is_standing_at(night: Night, dock: Dock) -> Bool {
  arm = night.jukebox.arm
  arm.position == dock.position() and arm.speed == 0 and arm.motor is :brake and arm.jammed_for == 0
}

// The machine carries out what it was told, in any step in which the player doesn't drive or brake.
pub spec fn orders_stand(before: Night, after: Night) -> Bool {
  keeps_braking(before, after) and grips_on_arrival(before, after) and keeps_cue(before, after)
}

// A braking arm keeps its marker, doesn't crash, and comes closer to parking there with each tick.
spec fn keeps_braking(before: Night, after: Night) -> Bool {
  (was, now) = (before.jukebox.arm, after.jukebox.arm)
  dock = was.landing() else return true
  if was.motor is :brake {
    now.motor is :brake
      and now.landing() == dock
      and now.jammed_for <= was.jammed_for
      and now.ticks_to_park(dock) == max(was.ticks_to_park(dock) - elapsed(before, after), 0)
  }
}

// The gripper stays armed until the arm parks. It then grabs, files, cues or plays, if it can.
spec fn grips_on_arrival(before: Night, after: Night) -> Bool {
  dock = before.jukebox.arm.landing() else return true
  if not before.jukebox.is_armed { return true }
  if elapsed(before, after) == 0 or not is_standing_at(after, dock) {
    return after.jukebox.is_armed
  }

  :slot(slot) = dock else return cues_or_plays(before, after)
  (was, now) = (before.jukebox.rack, after.jukebox.rack)
  if was.gripper is none or was.slots[slot] is none {
    now.gripper == was.slots[slot] and now.slots[slot] == was.gripper
  } else {
    now == was
  }
}

// A record that reaches the turntable is cued if it's early, and otherwise starts at once.
spec fn cues_or_plays(before: Night, after: Night) -> Bool {
  record = before.jukebox.rack.gripper else return after.jukebox.rack == before.jukebox.rack
  if before.jukebox.song_left > 1 {
    cued_record(after) == record
  } else {
    after.jukebox.rack.turntable == record
  }
}

// A cue stands until the song ends, and then its record plays with no gap.
spec fn keeps_cue(before: Night, after: Night) -> Bool {
  record = cued_record(before) else return true
  if elapsed(before, after) == 1 and before.jukebox.song_left <= 1 {
    after.jukebox.rack.turntable == record and after.jukebox.song_left > 0
  } else {
    cued_record(after) == record
  }
}

// The machine does nothing unbidden, in any step in which the player doesn't work it. Only a crash
// changes the motor, and the gripper neither arms itself nor moves a record unless it was armed.
pub spec fn waits_for_orders(before: Night, after: Night) -> Bool {
  (was, now) = (before.jukebox, after.jukebox)
  is_at_bumper = now.arm.position == left_bumper or now.arm.position == right_bumper
  (now.arm.motor == was.arm.motor or now.arm.jammed_for > 0 and is_at_bumper)
    and (was.is_armed or not now.is_armed and now.rack == was.rack)
}

// The record in an armed gripper, if the arm is standing at the turntable.
pub spec fn cued_record(night: Night) -> Record? {
  if night.jukebox.is_armed and is_standing_at(night, :turntable) {
    night.jukebox.rack.gripper
  } else {
    none
  }
}
