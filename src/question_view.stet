// Draws the question that q asks, below the machine, with the keys that answer it.
import extra/tui { Frame }
import ./stage { Area, Ink }

const card = Area { left: 18, top: 13, width: 44, height: 9 }

const answers = [("y", "Quit"), ("Space, Enter or p", "Carry on"), ("n or Esc", "Stay, and pause")]

pub fn draw(edit frame: Frame) {
  card.outline(edit frame, :red)
  stage.put_centered(edit frame, card.top + 2, " Quit, and lose this night? ", Ink.red.block())
  for row, (keys, effect) in answers {
    frame.put(card.left + 4, card.top + 4 + row, keys, Ink.gold.bold())
    frame.put(card.left + 25, card.top + 4 + row, effect, Ink.plain.style())
  }
}
