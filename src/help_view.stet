// Draws the instructions, below the machine, before a night begins and while it's paused.
import extra/tui { Frame }
import ./stage { Area, Ink }

const card = Area { left: 0, top: 12, width: stage.columns, height: 11 }

const steps = [
  "1. Fetch a requested record. The number above it is its place in line.",
  "2. Bring it to the turntable, on the left, before the song fades.",
  "3. File the used record in any empty slot. Keep the ♥ favorites close.",
]

pub fn draw(edit frame: Frame, heading: Str) {
  stage.put_centered(edit frame, 1, " ♪ INSIDE THE JUKEBOX ♫ ", Ink.pink.block())
  card.outline(edit frame, :pink, heading)

  left = card.left + 3
  for row, step in steps { frame.put(left, card.top + 2 + row, step, Ink.plain.style()) }
  driving = "Tap ← or → and the arm keeps going. ▲ marks where it would stop, so press"
  gripping = "Space as ▲ reaches your spot. The arm brakes, then grabs, files or plays."
  frame.put(left, card.top + 6, driving, Ink.green.style())
  frame.put(left, card.top + 7, gripping, Ink.green.style())

  scoring = "Skipped customers tip less. Silence and wrong songs come out of your tips."
  frame.put(left, card.top + 9, scoring, Ink.gold.style())
}
