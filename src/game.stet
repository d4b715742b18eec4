// A night and the crowd that makes its requests. All of the game's chance is here, and it follows
// from the night's number.
import random { Rng }
import ./customers { Customer, Roster, closing_minute }
import ./night { Night, max_waiting }
import ./rack { Rack }
import ./records { Record }
import ./rules
import ./ticks { ticks_per_second }

pub type NightNumber = u32

// Customers stop asking when the line is this long. It grows as the diner gets busier.
const line_at_opening = 2
const line_at_closing = max_waiting

const shortest_gap = ticks_per_second
const longest_gap = 4 * ticks_per_second

// A regular is this many times as likely to ask as anyone else.
const regular_eagerness = 3.0
const chance_of_favorite = 0.85

// Other customers often want a song that they've just heard somebody ask for.
const chance_of_copying = 0.35

pub type Game {
  pub readonly number: NightNumber,
  pub night: Night,
  rng: Rng,
  next_request_in: Size = 0,
}

pub fn Game.new(number: NightNumber) -> Game {
  claim result.number == number and rules.is_fresh(result.night)
  claim result.night.roster == Roster.usual()
  claim result.night.jukebox.rack.turntable is :open_all_night
    and result.night.jukebox.rack.gripper is none

  var rng = random.new(number), stock = Rack.in_order()
  stock.shuffle(edit rng)
  Game { number, night: Night.new(stock, Roster.usual()), rng }
}

// A night with this rack and these regulars, and with the crowd's luck of night `number`.
pub fn Game.with_rack(number: NightNumber, take rack: Rack, roster: Roster) -> Game {
  // That night's own rack is shuffled only to be thrown away. The shuffle draws on the same random
  // numbers as the crowd, so skipping it would change the crowd's luck.
  Game { ..Game.new(number), night: Night.new(rack, roster) }
}

pub fn Game.tick(edit self) {
  claim never panics
  claim if old @night.is_closed() {
    @night == old @night
  } else {
    @night.ticks == old @night.ticks + 1
  }

  claim rules.are_kept(old @night, @night) and rules.orders_stand(old @night, @night)
  claim rules.waits_for_orders(old @night, @night)

  if @next_request_in > 0 {
    @next_request_in -= 1
  } else if next_request(@night, edit @rng) is some((customer, record)) {
    @night.ask(customer, record)
    @next_request_in = @rng.between(shortest_gap, longest_gap)
  }

  @night.tick()
}

fn longest_line(minute: Int) -> Int {
  line_at_opening + (line_at_closing - line_at_opening + 1) * minute / closing_minute
}

// Customers ask for one song at a time, and never for the one on the turntable.
fn next_request(night: Night, edit rng: Rng) -> (Customer, Record)? {
  (roster, waiting) = (night.roster, night.requests.waiting)
  if waiting.size >= longest_line(night.minute()) { return none }

  idle = Customer.all.filter(customer => {
    roster.is_in(customer, night.minute())
      and not waiting.any(request => request.customer == customer)
  })

  eagerness =
    idle.map(customer => if roster.favorite_of(customer) is none { 1.0 } else { regular_eagerness })
  customer = idle[try rng.weighted(eagerness)]

  record = try match roster.favorite_of(customer) {
    some(favorite) if rng.chance(chance_of_favorite) => some(favorite)
    none if rng.chance(chance_of_copying) => rng.choice(waiting)?.record
    else => rng.choice(Record.all)
  }

  if record == night.jukebox.rack.turntable { none } else { (customer, record) }
}
