// Draws the inside of the jukebox: the turntable, the rack, and the arm on its rail below them.
import extra/tui { Frame }
import ./arm { Dock, Position, left_bumper, slot_width }
import ./jukebox { Jukebox, reach_ticks }
import ./night { Night }
import ./rack { slot_count }
import ./records { Record }
import ./stage { Area, Ink }

const columns_per_slot = 3
const leftmost_arm_column = 2

const top_row = 3
const shelf_row = top_row + 4
const marker_row = shelf_row + 1
const gripper_row = marker_row + 1
const rail_row = gripper_row + 1

const deck = Area { left: 2, top: top_row, width: 7, height: 5 }
const shelf = Area { left: 9, top: top_row, width: slot_count * columns_per_slot + 2, height: 5 }

// How many ticks each frame of an animation lasts.
const beat = 10

// Tomorrow's favorites are marked from 11:00 pm.
const preview_minute = 180

// `tomorrow` has the next night's favorites, if this one is part of a week.
pub fn draw(edit frame: Frame, night: Night, tomorrow: [Record]) {
  draw_turntable(edit frame, night)
  draw_rack(edit frame, night, tomorrow)
  draw_rail(edit frame, night.jukebox)
  if not night.is_closed() { draw_marker(edit frame, night) }
  draw_arm(edit frame, night)
}

fn column_at(position: Position) -> Int {
  leftmost_arm_column + ((position - left_bumper) * columns_per_slot + slot_width / 2) / slot_width
}

// At closing time every favorite has its heart again, to show where they ended up.
fn is_loved(record: Record, night: Night) -> Bool {
  night.roster.fan_of(record, if night.is_closed() { 0 } else { night.minute() }) is not none
}

fn heart_for(record: Record, night: Night, tomorrow: [Record]) -> Char {
  if is_loved(record, night) { return '♥' }
  if night.minute() >= preview_minute and tomorrow.has(record) { '♡' } else { ' ' }
}

fn record_ink(record: Record, night: Night) -> Ink {
  if night.requests.place_of(record) is not none { return :gold }
  if is_loved(record, night) { :pink } else { :teal }
}

fn draw_turntable(edit frame: Frame, night: Night) {
  center = column_at(Dock.turntable.position())
  record = night.jukebox.rack.turntable
  if night.jukebox.is_silent() {
    deck.outline(edit frame, :red)
    frame.put(center - 2, top_row + 2, "(( ))", Ink.dark.style())
  } else {
    step = night.ticks / beat % 4
    deck.outline(edit frame, :green)
    frame.put(center - 2, top_row + 1, ["♪   ♫", " ♪ ♫ ", "♫   ♪", " ♫ ♪ "][step], Ink.green.bold())
    frame.put(
      center - 2,
      top_row + 2,
      ["(( ))", "(- ))", "(( ))", "(( -)"][step],
      Ink.plain.style(),
    )
  }

  frame.put(center, top_row + 2, "{record.letter}", record_ink(record, night).block())
  frame.put(center - 2, top_row + 3, "▀▀█▀▀", Ink.muted.style())
}

fn draw_rack(edit frame: Frame, night: Night, tomorrow: [Record]) {
  shelf.outline(edit frame, if night.jukebox.is_silent() { :dark } else { :muted })
  for slot in 0..slot_count {
    column = column_at(Dock.slot(slot).position())
    match night.jukebox.rack.slots[slot] {
      some(record) => draw_filed_record(edit frame, column, record, night, tomorrow)
      none => frame.put(column, top_row + 3, "·", Ink.muted.style())
    }
  }
}

// A record that someone is waiting for has its place in line above it.
fn draw_filed_record(
  edit frame: Frame,
  column: Int,
  record: Record,
  night: Night,
  tomorrow: [Record],
) {
  ink = record_ink(record, night)
  for row, mark in [heart_for(record, night, tomorrow), record.letter, ' '] {
    frame.put(column - 1, top_row + 1 + row, "▐ ▌", ink.style())
    frame.put(column, top_row + 1 + row, "{mark}", ink.block())
  }

  if night.requests.place_of(record) is some(place) {
    style = if place == 0 { Ink.plain.block() } else { Ink.gold.bold() }
    frame.put(column - 1, top_row, " {place + 1} ", style)
  }
}

fn draw_rail(edit frame: Frame, jukebox: Jukebox) {
  frame.put(0, rail_row, "═".repeat(stage.columns), Ink.dark.style())
  is_in_danger = jukebox.arm.is_jammed() or jukebox.arm.landing() is none
  ink: Ink = if is_in_danger { :red } else { :muted }
  for column in [0, stage.columns - 1] {
    for row in gripper_row..=rail_row { frame.put(column, row, "█", ink.style()) }
  }
}

// The marker shows where the arm would stop, and lights up if Space would do something there.
fn draw_marker(edit frame: Frame, night: Night) {
  dock = night.jukebox.arm.landing() else return
  column = column_at(dock.position())
  if night.jukebox.next_action() is some(:grab(_) | :file(_) | :play) {
    frame.put(column, marker_row, "▲", Ink.green.bold())
  } else {
    frame.put(column, marker_row, "△", Ink.muted.style())
  }
}

fn draw_arm(edit frame: Frame, night: Night) {
  jukebox = night.jukebox
  column = column_at(jukebox.arm.position)
  ink: Ink = if jukebox.arm.is_jammed() { :red } else if jukebox.is_armed { :green } else { :plain }
  carriage = match jukebox.arm.motor {
    :left => "◄█▌"
    :right => "▐█►"
    :brake => "▐█▌"
  }

  frame.put(column - 1, rail_row, carriage, ink.style())

  // The gripper comes back down from the shelf as a reach ends.
  lift = if jukebox.is_cued() { 1 } else { (2 * jukebox.reaching_for).ceil_div(reach_ticks) }
  row = gripper_row - lift
  for below in row + 1..rail_row { frame.put(column, below, "║", ink.style()) }
  frame.put(column - 1, row, "╘═╛", ink.bold())
  if jukebox.rack.gripper is some(record) {
    frame.put(column, row, "{record.letter}", record_ink(record, night).block())
  }
}
