// The people in the diner. Their hours are in minutes after the night begins.
import ./records { Record }

pub const closing_minute = 240

// The regulars are those who have a favorite.
pub table Customer | called: Str | favorite: Record? | arrives: Int | leaves: Int {
  mabel            | "Mabel"     | :cherry_cola      | 0            | 90
  duke             | "Duke"      | :hubcap_hop       | 0            | 120
  rosa             | "Rosa"      | :malt_shop        | 30           | 180
  hank             | "Hank"      | :ketchup          | 90           | 210
  peggy            | "Peggy"     | :jitterbug        | 120          | closing_minute
  otis             | "Otis"      | :pompadour        | 150          | closing_minute
  trucker          | "Trucker"   | none              | 0            | closing_minute
  nurse            | "Nurse"     | none              | 0            | closing_minute
  sailor           | "Sailor"    | none              | 60           | closing_minute
}

pub fn Customer.is_in(self, minute: Int) -> Bool { @arrives <= minute < @leaves }

// The regular who loves this record, if they're in or still to come.
pub fn fan_of(record: Record, minute: Int) -> Customer? {
  Customer.all.first_where(customer => customer.favorite == record and minute < customer.leaves)
}

expect fan_of(:malt_shop, 0) == :rosa and fan_of(:malt_shop, 180) is none
expect fan_of(:nickel, 0) is none

test "a regular is in from the minute of arriving to the one before leaving" {
  expect not Customer.rosa.is_in(29) and Customer.rosa.is_in(30)
  expect Customer.rosa.is_in(179) and not Customer.rosa.is_in(180)
}
