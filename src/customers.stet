// The people in the diner, what the regulars love, and when everyone is in.
import random { Rng }
import ./records { Record }

pub const closing_minute = 240

// The regulars come first.
pub table Customer | called: Str {
  mabel            | "Mabel"
  duke             | "Duke"
  rosa             | "Rosa"
  hank             | "Hank"
  peggy            | "Peggy"
  otis             | "Otis"
  trucker          | "Trucker"
  nurse            | "Nurse"
  sailor           | "Sailor"
}

const regular_count = 6

// These are in minutes after the night begins.
pub data Hours { arrives: Int, leaves: Int }

fn Hours.new(arrives: Int, leaves: Int) -> Hours { Hours { arrives, leaves } }

// One night's favorites and hours. Each array has an item for each regular, in their order above.
pub type Roster {
  pub readonly favorites: [Record; regular_count],
  pub readonly hours: [Hours; regular_count],
}
  // No two regulars share a favorite.
  claim every later in 0..6 {
    every earlier in 0..later { @favorites[earlier] != @favorites[later] }
  }

pub fn Roster.usual() -> Roster {
  Roster {
    favorites: [:cherry_cola, :hubcap_hop, :malt_shop, :ketchup, :jitterbug, :pompadour],
    hours: [
      Hours(0, 90),
      Hours(0, 120),
      Hours(30, 180),
      Hours(90, 210),
      Hours(120, closing_minute),
      Hours(150, closing_minute),
    ],
  }
}

// Turns this into the next night's roster. Two regulars fall for records that nobody loved, and
// the hours are dealt out again until they differ.
pub fn Roster.change(edit self, edit rng: Rng) {
  claim follows(old self, self)

  first = rng.below(regular_count)
  second = (first + 1 + rng.below(regular_count - 1)) % regular_count
  one = pick_other_than(@favorites, edit rng)
  other = pick_other_than(@favorites[..] + [one], edit rng)
  @favorites[first] = one
  @favorites[second] = other

  before = copy @hours
  while @hours == before { rng.shuffle(edit @hours) }
}

fn pick_other_than(taken: [Record], edit rng: Rng) -> Record {
  claim every record in taken { record != result }

  rng.choice(Record.all.filter(record => not taken.has(record))) else panic("most records are free")
}

// Exactly two favorites differ, and the same six sets of hours have been dealt in another order.
pub spec fn follows(before: Roster, after: Roster) -> Bool {
  [0, 1, 2, 3, 4, 5].count(at => after.favorites[at] != before.favorites[at]) == 2
    and is_permutation(after.hours, before.hours)
    and after.hours != before.hours
}

// The regulars are those who have a favorite.
pub fn Roster.favorite_of(self, customer: Customer) -> Record? { @favorites.get(Int(customer)) }

pub fn Roster.hours_of(self, customer: Customer) -> Hours {
  match customer {
    :mabel | :duke | :rosa | :hank | :peggy | :otis => @hours[Int(customer)]
    :trucker | :nurse => Hours(0, closing_minute)
    :sailor => Hours(60, closing_minute)
  }
}

pub fn Roster.is_in(self, customer: Customer, minute: Int) -> Bool {
  hours = @hours_of(customer)
  hours.arrives <= minute < hours.leaves
}

// The regular who loves this record, if they're in or still to come.
pub fn Roster.fan_of(self, record: Record, minute: Int) -> Customer? {
  Customer.all.first_where(customer => {
    @favorite_of(customer) == record and minute < @hours_of(customer).leaves
  })
}

test "a record has a fan until its regular leaves" {
  roster = Roster.usual()
  expect roster.fan_of(:malt_shop, 0) == :rosa and roster.fan_of(:malt_shop, 180) is none
  expect roster.fan_of(:nickel, 0) is none
}

test "a regular is in from the minute of arriving to the one before leaving" {
  roster = Roster.usual()
  expect not roster.is_in(:rosa, 29) and roster.is_in(:rosa, 30)
  expect roster.is_in(:rosa, 179) and not roster.is_in(:rosa, 180)
}

test "each change gives two regulars new favorites, and deals the same hours anew" (seed: u64) {
  var roster = Roster.usual(), rng = random.new(seed)
  for _ in 0..6 {
    before = copy roster
    roster.change(edit rng)
    expect [0, 1, 2, 3, 4, 5].count(at => roster.favorites[at] == before.favorites[at]) == 4
    expect roster.favorites.count(record => not before.favorites.has(record)) == 2
    expect Set.of(roster.favorites).size == 6
    expect roster.hours != before.hours and before.hours.all(hours => roster.hours.has(hours))
  }
}
