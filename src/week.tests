import ./autopilot { Erratic, Habits }
import ./customers { Customer }

// Opens the first unfinished day, and presses nothing until closing.
fn Week.idle(edit self) {
  day = @first_unfinished_day() else panic("the week is over")
  var game = @game_on(day)
  while not game.night.is_closed() { game.tick() }
  @finish(day, game.night)
}

fn Week.play(edit self, day: Day, habits: Habits, seed: u64) -> Night {
  var game = @game_on(day), erratic = Erratic.new(habits, seed)
  while not game.night.is_closed() { erratic.play_tick(edit game) }
  @finish(day, game.night)
  game.night
}

// Who has asked for what, after half a minute in which nothing is played.
fn first_requests(take game: Game) -> List<(Customer, Char)> {
  while game.night.minute() < 30 { game.tick() }
  game.night.requests.waiting.map(request => (request.customer, request.record.letter))
}

test "with no kept rack, Monday is the night that has the week's number" (number: NightNumber) {
  monday = Week { number }.game_on(:monday)
  expect monday.night == Game.new(number).night
  expect first_requests(monday) == first_requests(Game.new(number))
}

test "a kept rack is all that Monday doesn't take from its number" (number: NightNumber) {
  var rack = Rack.in_order(), single = Game.new(number)
  rack.grab(1)
  rack.change_record()
  single.night = Night.new(rack, Roster.usual())

  monday = Week { number, kept_rack: rack }.game_on(:monday)
  expect monday.night == single.night and first_requests(monday) == first_requests(single)
}

test "each later day has the luck of the next number, which wraps" {
  var week = Week { number: 4_294_967_294 }
  for (day, number) in [(Day.tuesday, 4_294_967_295), (Day.wednesday, 0), (Day.thursday, 1)] {
    week.idle()
    var single = Game.new(u32(number))
    single.night = week.game_on(day).night
    expect first_requests(week.game_on(day)) == first_requests(single)
  }
}

test "each night opens afresh with the last one's rack, and the takings add up" {
  (habits, number) = (each(Habits.all), u32(each(1..=3)))
  var week = Week { number }, sum = 0
  for day in Day.all {
    expect week.first_unfinished_day() == day
    night = week.play(day, habits, number)
    sum += night.takings()
    expect week.takings() == sum

    tomorrow = day.next() else break
    expect week.game_on(tomorrow).night
      == Night.new(night.jukebox.rack, roster_on(number, tomorrow))
  }

  expect week.first_unfinished_day() is none
}

test "a replay opens as the day did, and replaces it for better or worse" {
  (first, second) = each((Habits.careful, Habits.deaf), (Habits.deaf, Habits.careful))
  var week = Week { number: 42 }
  monday = week.play(:monday, :careful, 1)
  opening = week.game_on(:tuesday).night
  earlier = week.play(:tuesday, first, 1)
  expect week.game_on(:tuesday).night == opening

  replay = week.play(:tuesday, second, 1)
  expect replay.takings() != earlier.takings() and replay.jukebox.rack != earlier.jukebox.rack
  expect week.takings() == monday.takings() + replay.takings()
  expect week.first_unfinished_day() == :wednesday
  expect week.game_on(:wednesday).night.jukebox.rack == replay.jukebox.rack
}

test "from each day to the next, two favorites change and the hours move" (number: NightNumber) {
  expect roster_on(number, :monday) == Roster.usual()
  for day in Day.all {
    (today, tomorrow) = (roster_on(number, day), roster_on(number, day.next() else break))
    expect [0, 1, 2, 3, 4, 5].count(at => today.favorites[at] != tomorrow.favorites[at]) == 2
    expect Set.of(tomorrow.favorites).size == 6 and tomorrow.hours != today.hours
  }
}

test "the next week is numbered seven higher, and keeps the best total and the rack" {
  (number, next) = each((42, 49), (4_294_967_290, 1))
  (earlier, best) = each((none, -15_960), (some(-16_000), -15_960), (some(500), 500))
  var week = Week { number: u32(number), earlier_best: earlier.map(total => Total(total)) }
  for _ in 0..7 { week.idle() }
  expect week.takings() == -15_960
  kept_rack = Game.new(u32(number)).night.jukebox.rack
  expect week.next() == Week { number: u32(next), earlier_best: Total(best), kept_rack }
}

test "a regular with a new favorite mostly asks for that one" {
  var asked = 0, asked_for_favorite = 0
  for number in 1..=5 {
    var week = Week { number: u32(number) }
    for day in Day.all {
      night = week.play(day, :careful, 1)
      for request in night.requests.served {
        favorite = night.roster.favorite_of(request.customer)
        if favorite == Roster.usual().favorite_of(request.customer) { continue }
        asked += 1
        asked_for_favorite += Int(favorite == request.record)
      }
    }
  }

  expect asked >= 100 and 3 * asked_for_favorite > 2 * asked
}
