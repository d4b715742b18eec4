// Draws the instructions, below the machine, before a night begins and while it's paused.
import extra/tui { Frame }
import ./stage { Area, Ink }

const card = Area { left: 0, top: 12, width: stage.columns, height: 11 }

const steps = [
  "1. Fetch a requested record. The number above it is its place in line.",
  "2. Bring it to the turntable, on the left, before the song fades.",
  "3. File the used record in any empty slot. Keep the ♥ favorites close.",
]

const filing_ahead = "   From 11:00 pm, ♡ marks a favorite of tomorrow's, so you can file ahead."

const driving = [
  "Tap ← or → and the arm keeps going. ▲ marks where it would stop, so press",
  "Space as ▲ reaches your spot. The arm brakes, then grabs, files or plays.",
]

const cueing = [
  "Early? Press Space at the turntable to cue the record, and it follows the",
  "song with no gap. Driving or braking calls the cue off.",
]

const scoring = "Skipped customers tip less. Silence and wrong songs come out of your tips."

pub fn draw(edit frame: Frame, heading: Str, is_week: Bool) {
  stage.put_centered(edit frame, 1, " ♪ INSIDE THE JUKEBOX ♫ ", Ink.pink.block())
  card.outline(edit frame, :pink, heading)
  put_lines(edit frame, 1, steps, :plain)
  if is_week { put_lines(edit frame, 4, [filing_ahead], :plain) }
  put_lines(edit frame, 5, driving, :green)
  put_lines(edit frame, 7, cueing, :teal)
  put_lines(edit frame, 9, [scoring], :gold)
}

fn put_lines(edit frame: Frame, first_row: Int, lines: [Str], ink: Ink) {
  for row, line in lines {
    frame.put(card.left + 3, card.top + first_row + row, line, ink.style())
  }
}
