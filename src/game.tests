import ./arm { Motor }
import ./autopilot { Filing, play_until }

// The autopilot pauses for 0.6 s at each stop.
fn played(number: NightNumber, filing: Filing) -> Night {
  var game = Game.new(number)
  play_until(edit game, closing_minute, filing, thinking_ticks: 24)
  game.night
}

test "a night follows from its number" {
  expect played(7, :thoughtful) == played(7, :thoughtful)
  expect Game.new(7).night.jukebox.rack != Game.new(8).night.jukebox.rack
}

// Players know nights by their numbers, so a change to the code mustn't change one.
test "night 42 is the night that it has always been" {
  night = played(42, :thoughtful)
  asked =
    night.requests.served.map(request => "{request.customer.called[..1]}{request.record.letter}")
  expect asked.join(" ")
    == "MC DH TE DR TA NM RC MC DO RM NM TQ DH HK SI TI RM SM NO SO HK PJ SJ TD OP RM TM HK SK NR SR PJ OP SP"
  expect night.takings() == 2771 and night.travel == 189_000
}

test "serving the line in order earns every tip in full, unless a song is shared" {
  served = played(u32(each(1..=5)), :thoughtful).requests.served
  expect served.size >= 25
  for at, request in served {
    expect request.tip() == 100 or served[..at].any(later => {
      later.number > request.number
        and served[..at].any(
          first => first.record == later.record and first.number < request.number
        )
    })
  }
}

// If this fails, the choice that the game is about has stopped mattering.
test "thoughtful filing saves a quarter of the travel, and half of the silence" {
  thoughtful = List.filled_by(10, number => played(u32(number), :thoughtful))
  careless = List.filled_by(10, number => played(u32(number), :farthest))
  expect 4 * thoughtful.sum(night => night.travel) < 3 * careless.sum(night => night.travel)
  expect 2 * thoughtful.sum(night => night.silent_ticks) < careless.sum(night => night.silent_ticks)
}

test "regulars mostly ask for their favorites" {
  served = List.filled_by(10, number => played(u32(number), :thoughtful).requests.served)
  roster = Roster.usual()
  regulars = served.flat_map(
    night => night.filter(request => roster.favorite_of(request.customer) is not none)
  )
  expect 3 * regulars.count(request => roster.favorite_of(request.customer) == request.record)
    > 2 * regulars.size
}

test "somebody is always waiting by the time that a song ends" {
  var game = Game.new(u32(each(1..=5)))
  for minute in 1..=closing_minute {
    play_until(edit game, minute, :thoughtful, thinking_ticks: 0)
    expect game.night.jukebox.song_left > ticks_per_second or game.night.requests.waiting.size > 0
  }
}

test "an unserved line holds two requests at opening, and grows to six by closing" {
  var game = Game.new(u32(each(1..=5)))
  for (minute, size) in [(47, 2), (95, 3), (143, 4), (191, 5), (240, 6)] {
    while game.night.minute() < minute { game.tick() }
    expect game.night.requests.waiting.size == size
  }
}

type Mashing { motor: Motor, uses_gripper: Bool, ticks: u8 }

test "whatever is pressed, each request is from someone who is in and isn't already waiting" (
  number: NightNumber,
  presses: List<Mashing>,
) {
  var game = Game.new(number)
  for press in presses {
    if press.uses_gripper { game.night.use_gripper() } else { game.night.drive(press.motor) }
    for _ in 0..press.ticks {
      minute = game.night.minute()
      made = game.night.requests.waiting.size + game.night.requests.served.size
      game.tick()
      waiting = game.night.requests.waiting
      if waiting.last() is some(newest) and newest.number == made {
        expect game.night.roster.is_in(newest.customer, minute) and waiting.size <= line_at_closing
        expect waiting.count(request => request.customer == newest.customer) == 1
      }
    }
  }
}
