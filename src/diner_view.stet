// Draws what surrounds the machine during the night: the tally so far, the song, a hint, the line
// of requests and the regulars.
import extra/tui { Frame }
import ./customers { Customer, Roster }
import ./jukebox { song_ticks }
import ./night { Night }
import ./records { Record }
import ./requests { Request }
import ./stage { Area, Ink }
import ./ticks { ticks_per_second }
import ./wording { money, seconds, time_of_night }

const song_row = 1
const hint_row = 12
const bar_width = 20
const fade_ticks = 3 * ticks_per_second

const line_board = Area { left: 0, top: 14, width: 52, height: 9 }
const regulars_board = Area { left: 52, top: 14, width: 28, height: 9 }

pub fn draw(edit frame: Frame, night: Night) {
  draw_tally(edit frame, night)
  draw_song(edit frame, night)
  (advice, ink) = hint(night)
  stage.put_centered(edit frame, hint_row, advice, ink.style())
  draw_line(edit frame, night)
  draw_regulars(edit frame, night)
}

fn draw_tally(edit frame: Frame, night: Night) {
  frame.put(2, 0, "{time_of_night(night.minute())} pm", Ink.plain.bold())
  frame.put(27, 0, "Tips {money(night.requests.tips())}", Ink.gold.bold())
  frame.put(43, 0, "Silence {seconds(night.silent_ticks)}", Ink.plain.style())
  frame.put(63, 0, "Wrong songs {night.wrong_songs}", Ink.plain.style())
}

fn draw_song(edit frame: Frame, night: Night) {
  if night.jukebox.is_silent() {
    return frame.put(2, song_row, " SILENCE! The whole diner is staring. ", Ink.red.block())
  }

  record = night.jukebox.rack.turntable
  left = night.jukebox.song_left
  filled = (left * bar_width).ceil_div(song_ticks(record))
  ink: Ink = if left <= fade_ticks { :red } else { :green }
  frame.put(2, song_row, "♪ {record.title}", Ink.plain.style())
  frame.put(27, song_row, "░".repeat(bar_width), Ink.dark.style())
  frame.put(27, song_row, "█".repeat(filled), ink.style())
  frame.put(48, song_row, seconds(left), ink.bold())

  match night.audience {
    none => {}
    some([]) => frame.put(55, song_row, "Nobody asked for this!", Ink.red.bold())
    some(audience) => frame.put(55, song_row, thanks(audience), Ink.gold.style())
  }
}

fn thanks(audience: [Request]) -> Text {
  tips = money(audience.sum(request => Int(request.tip())))
  match audience {
    [only] => "{only.customer.called} tips {tips}"
    else => "{audience.size} fans tip {tips}"
  }
}

// Says what's wrong, or else what Space would do at the marker, or else what to do next.
fn hint(night: Night) -> (Text, Ink) {
  jukebox = night.jukebox
  if jukebox.arm.is_jammed() {
    return ("CLANG! The arm is jammed against the bumper.", :red)
  }

  if jukebox.arm.landing() is none { return ("Too fast to stop!", :red) }
  if jukebox.is_armed and not jukebox.is_cued() { return ("Braking…", :muted) }

  if jukebox.rack.gripper is some(held) { return hint_for_holding(held, night) }
  if jukebox.next_action() is some(:grab(slot)) and jukebox.rack.slots[slot] is some(record) {
    ("Space grabs {record.letter}, {record.title}.", :plain)
  } else {
    ("Fetch a record that has a number above it.", :muted)
  }
}

fn hint_for_holding(held: Record, night: Night) -> (Text, Ink) {
  is_wanted = night.requests.place_of(held) is not none
  if night.jukebox.is_cued() {
    if not is_wanted {
      return ("{held.letter} is cued, but nobody has asked for it!", :red)
    }

    return ("{held.letter} is cued, and plays when this song ends.", :green)
  }

  match night.jukebox.next_action() {
    some(:play) if is_wanted => ("Space plays {held.letter} next.", :plain)
    some(:file(_)) => ("Space files {held.letter} in this slot.", :plain)
    _ if is_wanted => ("Take {held.letter} to the turntable.", :muted)
    else => match night.roster.fan_of(held, night.minute()) {
      some(fan) => ("File {held.letter} close by, since {fan.called} loves it.", :pink)
      none => ("File {held.letter} in an empty slot.", :muted)
    }
  }
}

fn draw_line(edit frame: Frame, night: Night) {
  line_board.outline(edit frame, :dark, "Requests")
  left = line_board.left + 2
  frame.put(left, line_board.top + 1, "Passed over   Tip".pad_start(48), Ink.muted.style())
  for place, request in night.requests.waiting {
    row = line_board.top + 2 + place
    frame.put(left, row, "{place + 1} {request.customer.called}", Ink.plain.style())
    frame.put(left + 10, row, " {request.record.letter} ", Ink.gold.block())
    frame.put(left + 14, row, request.record.title, Ink.plain.style())

    ink: Ink = if request.passed_over == 0 { :green } else { :red }
    passes = if request.passed_over == 0 { "" } else { "{request.passed_over}×" }
    frame.put(left + 37, row, "{passes.pad_start(5)} {money(request.tip())}", ink.style())
  }
}

fn draw_regulars(edit frame: Frame, night: Night) {
  regulars_board.outline(edit frame, :dark, "Regulars")
  left = regulars_board.left + 2
  var row = regulars_board.top + 2
  frame.put(left + 6, row - 1, "Loves", Ink.muted.style())
  for customer in Customer.all {
    favorite = night.roster.favorite_of(customer) else continue
    (hours, ink) = whereabouts(night.roster, customer, night.minute())
    frame.put(left, row, "{customer.called.pad_end(6)} ♥ {favorite.letter}  {hours}", ink.style())
    row += 1
  }
}

fn whereabouts(roster: Roster, customer: Customer, minute: Int) -> (Text, Ink) {
  hours = roster.hours_of(customer)
  if roster.is_in(customer, minute) {
    ("until {time_of_night(hours.leaves)}", :pink)
  } else if minute < hours.arrives {
    ("due at {time_of_night(hours.arrives)}", :muted)
  } else {
    ("done asking", :dark)
  }
}
