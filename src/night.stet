// One night's work: the jukebox, the people waiting for it, the clock and the tally.
import ./arm { Motor, top_speed }
import ./customers { Customer, Roster, closing_minute }
import ./jukebox { Jukebox }
import ./rack { Rack }
import ./records { Record }
import ./requests { Request, Requests, tip_for }
import ./rules
import ./ticks { ticks_per_second }

// A minute in the diner takes a second to play.
const ticks_per_minute = ticks_per_second
pub const closing_tick = closing_minute * ticks_per_minute

// The board on the screen has a row for each of these.
pub const max_waiting = 6

// What the boss takes out of the tips, in cents.
const fine_per_silent_second = 10
const fine_per_wrong_song = 50

// No night costs more than four minutes of silence would. None has room for more than 34 songs of
// the shortest length, and each of those serves at most a full line, at a dollar a request.
pub const least_takings = -2400
pub const most_takings = 34 * max_waiting * 100
pub type Takings = Int where least_takings <= it <= most_takings

pub type Night {
  pub readonly jukebox: Jukebox,
  pub readonly roster: Roster,
  pub readonly requests: Requests,
  pub readonly ticks: Size = 0,
  pub readonly silent_ticks: Size = 0,
  pub readonly wrong_songs: Size = 0,
  // How far the arm has moved, in its units of position.
  pub readonly travel: Size = 0,
  // The requests that the latest song answered, or none during the opening song.
  pub readonly audience: List<Request>? = none,
}
  // Nobody is left waiting for the record that's on the turntable.
  claim every request in @requests.waiting { request.record != @jukebox.rack.turntable }
  // No tally outruns the clock, so none can overflow.
  claim @silent_ticks <= @ticks <= closing_tick
    and @wrong_songs <= @ticks
    and @travel <= top_speed * @ticks
  // Songs take at least 280 ticks, which keeps the takings within their type.
  claim 280 * @wrong_songs <= @ticks - @silent_ticks
    and 280 * (@wrong_songs + 1) <= @ticks - @silent_ticks + @jukebox.song_left
  claim 280 * @requests.served.size.ceil_div(6) <= @ticks
    and 280 * (@requests.served.size.ceil_div(6) + 1) <= @ticks + @jukebox.song_left
  // The line fits on the six rows of its board, and nobody is in it twice.
  claim @requests.waiting.size <= 6
  claim every customer: Customer {
    @requests.waiting.count(request => request.customer == customer) <= 1
  }
  claim every method { rules.are_kept(old self, self) }
  claim every method except [drive] { rules.orders_stand(old self, self) }
  claim every method except [drive, use_gripper] { rules.waits_for_orders(old self, self) }

pub fn Night.new(take rack: Rack, roster: Roster) -> Night {
  claim result.jukebox.rack == rack and result.roster == roster and rules.is_fresh(result)

  Night { jukebox: Jukebox.new(rack), roster, requests: Requests.new() }
}

pub fn Night.minute(self) -> Int {
  claim result == @ticks / 40

  @ticks / ticks_per_minute
}

pub fn Night.is_closed(self) -> Bool {
  // The diner closes after four minutes of play, and for no other reason.
  claim result == (@ticks >= 4 * 60 * 40)

  @ticks >= closing_tick
}

pub fn Night.ask(edit self, customer: Customer, record: Record) {
  proved require record != @jukebox.rack.turntable
  proved require @is_closed()
    or @roster.hours_of(customer).arrives <= @minute() < @roster.hours_of(customer).leaves
  proved require @is_closed() or @requests.waiting.size < max_waiting
  proved require every request in @requests.waiting { request.customer != customer }
  claim if (old self).is_closed() { self == old self }
  claim self == Night { ..old self, requests: @requests }
    and @requests.served == old @requests.served
  claim @is_closed()
    or @requests.waiting.last() is some(newest)
      and newest.customer == customer
      and newest.record == record

  if not @is_closed() { @requests.add(customer, record) }
}

pub fn Night.drive(edit self, motor: Motor) {
  claim if (old self).is_closed() { self == old self }
  claim self == Night { ..old self, jukebox: @jukebox }
  claim if not @is_closed() and @jukebox.arm.jammed_for == 0 {
    @jukebox.arm.motor == motor and not @jukebox.is_armed
  }

  if not @is_closed() { @jukebox.drive(motor) }
}

pub fn Night.use_gripper(edit self) {
  claim if (old self).is_closed() { self == old self }
  claim self == Night { ..old self, jukebox: @jukebox }

  // It always brakes, and only a jam or a reach keeps it from arming the gripper.
  claim if not @is_closed() {
    @jukebox.arm.motor is :brake
      and @jukebox.is_armed == (@jukebox.arm.jammed_for == 0 and @jukebox.reaching_for == 0)
  }

  // At the turntable, this cues whatever the gripper holds.
  claim if not @is_closed() and old @jukebox.arm.parked_at() == :turntable {
    @jukebox.reaching_for > 0 or rules.cued_record(self) == old @jukebox.rack.gripper
  }

  if not @is_closed() { @jukebox.use_gripper() }
}

pub fn Night.tick(edit self) {
  claim if (old self).is_closed() { self == old self } else { @ticks == old @ticks + 1 }
  claim if not (old self).is_closed() {
    @silent_ticks == old @silent_ticks + Int(old @jukebox.song_left == 0)
  }

  // A new song serves those who were waiting for it, and is wrong only if there were none.
  spec playing = old @jukebox.rack.turntable
  claim if @jukebox.rack.turntable == playing {
    @requests == old @requests and @wrong_songs == old @wrong_songs
  } else {
    @requests.served == old @requests.served + waiting_for(old self, @jukebox.rack.turntable)
      and @wrong_songs
        == old @wrong_songs + Int(waiting_for(old self, @jukebox.rack.turntable).size == 0)
  }

  // Only `ask` adds to the line, so nobody gets around its rules.
  claim @requests.waiting.size + @requests.served.size
    == old @requests.waiting.size + old @requests.served.size

  if @is_closed() { return }

  @ticks += 1
  if @jukebox.is_silent() { @silent_ticks += 1 }

  from = @jukebox.arm.position
  started = @jukebox.tick()
  @travel += (@jukebox.arm.position - from).abs()

  if started is some(record) {
    answered = @requests.play(record)
    if answered.is_empty() { @wrong_songs += 1 }
    @audience = answered
  }
}

spec fn waiting_for(night: Night, record: Record) -> [Request] {
  night.requests.waiting.filter(request => request.record == record)
}

// In cents. It rounds up, as the seconds on the screen do, so that the two agree.
pub fn Night.silence_fine(self) -> Int {
  claim result == (@silent_ticks + 3) / 4

  (@silent_ticks * fine_per_silent_second).ceil_div(ticks_per_second)
}

pub fn Night.wrong_song_fine(self) -> Int {
  claim result == 50 * @wrong_songs

  @wrong_songs * fine_per_wrong_song
}

// The tips less the fines, which can leave the player owing.
pub fn Night.takings(self) -> Takings {
  claim never panics

  // Silence costs a cent for each four ticks or part of them, and a wrong song costs 50.
  claim result
    == @requests.served.sum(request => tip_for(request.passed_over))
      - (@silent_ticks + 3) / 4
      - 50 * @wrong_songs

  @requests.tips() - @silence_fine() - @wrong_song_fine()
}
