// What the screen has to say about a night. Amounts and positions are worked out afresh here, and
// not by the views' helpers, so that a slip in one of those shows.
import extra/tui { Frame }
import ./customers { Customer }
import ./jukebox { Jukebox }
import ./night { Night }
import ./records { Record }
import ./requests { Request }
import ./stage { Ink }

// The words in these columns of a row, with one space between each two.
fn words_at(screen: Str, row: Int, from: Int = 0, to: Int = 80) -> Text {
  cells = screen.lines()[row].char_list().first_items(to)
  var text = ""
  for column, cell in cells {
    if column >= from { text.push_char(cell) }
  }

  text.words().list().join(" ")
}

fn dollars(cents: Int) -> Text {
  if cents < 0 { "-{dollars(-cents)}" } else { "${(F64(cents) / 100.0).to_fixed(2)}" }
}

fn tenths_in(ticks: Int) -> Int { (ticks + 3) / 4 }

fn duration(ticks: Int) -> Text { "{(F64(tenths_in(ticks)) / 10.0).to_fixed(1)}s" }

fn tips_from(requests: [Request]) -> Int {
  requests.sum(request => [100, 70, 45, 25, 10].get(request.passed_over) else 0)
}

fn clock(minute: Int) -> Text { "{8 + minute / 60}:{minute % 60 / 10}{minute % 10}" }

pub fn check_diner(screen: Str, night: Night) {
  expect words_at(screen, 0)
    == [
      "{clock(night.ticks / 40)} pm",
      "Tips {dollars(tips_from(night.requests.served))}",
      "Silence {duration(night.silent_ticks)}",
      "Wrong songs {night.wrong_songs}",
    ].join(" ")

  expect words_at(screen, 1) == song_line(night)
  for place in 0..6 {
    expect words_at(screen, 16 + place, 1, 51) == request_line(night, place)
    expect words_at(screen, 16 + place, 53, 79) == regular_line(night, place)
  }
}

fn song_line(night: Night) -> Text {
  (song, left) = (night.jukebox.rack.turntable, night.jukebox.song_left)
  if left == 0 { return "SILENCE! The whole diner is staring." }

  // The bar has a block for each twentieth of the song that hasn't all been played.
  spent = 20 * (song.seconds * 40 - left) / (song.seconds * 40)
  playing = "♪ {song.title} {"█".repeat(20 - spent)}{"░".repeat(spent)} {duration(left)}"
  match night.audience {
    none => playing
    some([]) => "{playing} Nobody asked for this!"
    some([only]) => "{playing} {only.customer.called} tips {dollars(tips_from([only]))}"
    some(fans) => "{playing} {fans.size} fans tip {dollars(tips_from(fans))}"
  }
}

fn request_line(night: Night, place: Int) -> Text {
  request = night.requests.waiting.get(place) else return ""
  asked = "{place + 1} {request.customer.called} {request.record.letter} {request.record.title}"
  passes = if request.passed_over > 0 { " {request.passed_over}×" } else { "" }
  "{asked}{passes} {dollars(tips_from([request]))}"
}

fn regular_line(night: Night, place: Int) -> Text {
  (hours, minute) = (night.roster.hours[place], night.ticks / 40)
  loves = "{Customer.all[place].called} ♥ {night.roster.favorites[place].letter}"
  if minute < hours.arrives { return "{loves} due at {clock(hours.arrives)}" }
  if minute < hours.leaves { "{loves} until {clock(hours.leaves)}" } else { "{loves} done asking" }
}

// The turntable is in column 5, and a column is 100 units of the rail.
fn column_for(position: Int) -> Int { (position + 550) / 100 }

// `tomorrow` has the next night's favorites, in a week.
pub fn check_machine(screen: Str, night: Night, tomorrow: [Record] = []) {
  rows = screen.lines().map(line => line.char_list())
  rack = night.jukebox.rack
  expect rows[5][5] == rack.turntable.letter

  for slot, held in rack.slots {
    column = 11 + 3 * slot
    place = night.requests.waiting.find_where(request => request.record == held)
    is_loved = held is some(record) and has_heart(record, night)
    is_coming = night.ticks >= 3 * 60 * 40 and tomorrow.any(favorite => held == favorite)
    expect "{rows[3][column]}" == if place is some(ahead) { "{ahead + 1}" } else { "─" }
    expect rows[4][column] == if is_loved { '♥' } else if is_coming { '♡' } else { ' ' }
    expect rows[5][column] == (held?.letter else ' ')
  }

  arm = night.jukebox.arm
  column = column_for(arm.position)
  expect words_at(screen, 10, column - 1, column + 2) == match arm.motor {
    :left => "◄█▌"
    :right => "▐█►"
    :brake => "▐█▌"
  }

  gripper = "╘{rack.gripper?.letter else '═'}╛"
  expect [7, 8, 9].any(row => words_at(screen, row, column - 1, column + 2) == gripper)
}

fn has_heart(record: Record, night: Night) -> Bool {
  fan = night.roster.favorites.find(record) else return false
  night.ticks < night.roster.hours[fan].leaves * 40 or night.is_closed()
}

fn ink_at(frame: Frame, row: Int, column: Int) -> Ink? {
  var end = 0
  for run in frame.runs()[row] {
    end += run.text.char_count()
    if column < end {
      return Ink.all.first_where(ink => ink.style().color == run.style.color)
    }
  }

  none
}

// Gold is for a request, pink for a favorite and red for trouble.
pub fn check_colors(frame: Frame, night: Night) {
  (jukebox, waiting) = (night.jukebox, night.requests.waiting)
  for slot, held in jukebox.rack.slots {
    record = held else continue
    unasked: Ink = if has_heart(record, night) { :pink } else { :teal }
    is_wanted = waiting.any(request => request.record == record)
    expect ink_at(frame, 5, 11 + 3 * slot) == if is_wanted { Ink.gold } else { unasked }
  }

  // These are a tip, the turntable's border, a bumper and the hint.
  for place, request in waiting {
    expect (ink_at(frame, 16 + place, 49) == :red) == (request.passed_over > 0)
  }

  expect (ink_at(frame, 3, 2) == :red) == (jukebox.song_left == 0)

  hint = words_at(frame.text(), 12)
  is_crash = hint.starts_with("CLANG!") or hint == "Too fast to stop!"
  expect (ink_at(frame, 10, 0) == :red) == is_crash
  expect (ink_at(frame, 12, 40) == :red) == (is_crash or hint.contains("nobody has asked"))
}

// Presses Space on a copy of the machine, and runs it until the arm crashes or has come to rest.
fn after_space(take jukebox: Jukebox) -> Jukebox {
  jukebox.use_gripper()
  loop {
    was_jammed = jukebox.arm.is_jammed()
    _ = jukebox.tick()
    if jukebox.arm.is_jammed() and not was_jammed { return jukebox }
    if jukebox.arm.parked_at() is not none and jukebox.reaching_for == 0 { return jukebox }
  }
}

// The marker and the hint have to foretell what Space really does.
pub fn check_guidance(screen: Str, night: Night) {
  now = night.jukebox
  (markers, hint) = (words_at(screen, 8), words_at(screen, 12))
  expect hint.starts_with("CLANG!") == now.arm.is_jammed()
  expect hint.contains("is cued") == now.is_cued()

  // A cued gripper covers the marker.
  if now.is_cued() {
    is_wanted = night.requests.waiting.any(request => request.record == now.rack.gripper)
    expect hint.contains("nobody has asked for it") == not is_wanted
    return
  }

  then = after_space(now)
  expect (hint == "Too fast to stop!") == then.arm.is_jammed()
  if then.arm.is_jammed() {
    expect markers == ""
    return
  }

  column = column_for(then.arm.position)
  does_something = then.rack != now.rack or then.is_cued()
  expect markers.contains("▲") == does_something

  // The gripper covers the marker during a reach too.
  if now.reaching_for == 0 {
    expect markers == if does_something { "▲" } else { "△" }
    expect words_at(screen, 8, column, column + 1) == markers
  }

  if not now.arm.is_jammed() {
    expect hint == if now.is_armed { "Braking…" } else { advice(night, then) }
  }
}

fn advice(night: Night, after: Jukebox) -> Text {
  held = night.jukebox.rack.gripper else {
    grabbed = after.rack.gripper else return "Fetch a record that has a number above it."
    return "Space grabs {grabbed.letter}, {grabbed.title}."
  }

  if after.rack.gripper is none { return "Space files {held.letter} in this slot." }
  if night.requests.waiting.any(request => request.record == held) {
    plays = after.is_cued() or after.rack.turntable == held
    return if plays {
      "Space plays {held.letter} next."
    } else {
      "Take {held.letter} to the turntable."
    }
  }

  match night.roster.favorites.find(held) {
    some(fan) if has_heart(held, night) =>
      "File {held.letter} close by, since {Customer.all[fan].called} loves it."
    else => "File {held.letter} in an empty slot."
  }
}

pub fn check_closing_tally(screen: Str, night: Night) {
  tips = tips_from(night.requests.served)
  silence_fine = tenths_in(night.silent_ticks)
  takings = tips - silence_fine - 50 * night.wrong_songs
  bill = [14, 15, 16, 19].map(row => words_at(screen, row, 1, 41))
  expect bill == [
    "Tips {dollars(tips)}",
    "Silence {duration(night.silent_ticks)} {dollars(-silence_fine)}",
    "Wrong songs {night.wrong_songs} {dollars(-50 * night.wrong_songs)}",
    "Takings {dollars(takings)}",
  ]

  stars = 1 + [800, 1600, 2300, 2800].count(least => takings >= least)
  review = [14, 17, 18, 19].map(row => words_at(screen, row, 43, 79))
  expect review == [
    "★".repeat(stars) + "☆".repeat(5 - stars),
    "Requests played {night.requests.served.size}",
    "Left waiting {night.requests.waiting.size}",
    "Arm travel {night.travel / 300} slots",
  ]
}
