// The rules in NOTES.md, as comparisons of a night before and after one step, such as a key or a
// tick. Night, Game and the view each claim them, so no layer can undo what the one below it keeps.
// They read fields, and call as little of the game's own code as they can.
import ./night { Night }
import ./records { Record }
import ./requests { as_made }

pub spec fn are_kept(before: Night, after: Night) -> Bool {
  keeps_time(before, after)
    and plays_songs_in_full(before, after)
    and serves_whoever_waited(before, after)
    and keeps_honest_tally(before, after)
}

spec fn elapsed(before: Night, after: Night) -> Int { after.ticks - before.ticks }

spec fn starts_song(before: Night, after: Night) -> Bool {
  after.jukebox.rack.turntable != before.jukebox.rack.turntable
}

// A step takes at most one tick, and nothing changes after four minutes of 40 ticks a second.
spec fn keeps_time(before: Night, after: Night) -> Bool {
  if before.ticks >= 4 * 60 * 40 { after == before } else { 0 <= elapsed(before, after) <= 1 }
}

// A song runs down with the clock, and the next starts from its beginning once that one is over.
spec fn plays_songs_in_full(before: Night, after: Night) -> Bool {
  left = max(before.jukebox.song_left - elapsed(before, after), 0)
  if starts_song(before, after) {
    left == 0 and after.jukebox.song_left == after.jukebox.rack.turntable.seconds * 40
  } else {
    after.jukebox.song_left == left
  }
}

// A song serves all who were waiting for it and nobody else, and the others keep their places. A
// request may be made in the same step, so it may follow those in either list.
spec fn serves_whoever_waited(before: Night, after: Night) -> Bool {
  (was, now) = (before.requests, after.requests)
  if not starts_song(before, after) {
    return now.served == was.served and was.waiting.is_prefix_of(now.waiting)
  }

  song = after.jukebox.rack.turntable
  answered = was.waiting.filter(request => request.record == song)
  others = was.waiting.filter(request => request.record != song)
  (was.served + answered).is_prefix_of(now.served)
    and others.map(as_made).is_prefix_of(now.waiting.map(as_made))
    and every at in was.served.size..now.served.size { now.served[at].record == song }
}

// Silence is time that begins with no song, and a wrong song is one that serves nobody.
spec fn keeps_honest_tally(before: Night, after: Night) -> Bool {
  silence = if before.jukebox.song_left == 0 { elapsed(before, after) } else { 0 }
  serves_nobody = after.requests.served.size == before.requests.served.size
  after.silent_ticks == before.silent_ticks + silence
    and after.wrong_songs == before.wrong_songs + Int(starts_song(before, after) and serves_nobody)
}

// A cue stands until the song ends, and then its record plays with no gap. This isn't one of
// `are_kept`, because a step in which the player drives or brakes calls the cue off.
pub spec fn keeps_cue(before: Night, after: Night) -> Bool {
  record = cued_record(before) else return true
  if elapsed(before, after) == 1 and before.jukebox.song_left <= 1 {
    after.jukebox.rack.turntable == record and after.jukebox.song_left > 0
  } else {
    cued_record(after) == record
  }
}

// The record in an armed gripper, if the arm is standing at the turntable.
pub spec fn cued_record(night: Night) -> Record? {
  arm = night.jukebox.arm
  is_standing = arm.position == 0 and arm.speed == 0 and arm.motor is :brake and arm.jammed_for == 0
  if is_standing and night.jukebox.is_armed { night.jukebox.rack.gripper } else { none }
}
