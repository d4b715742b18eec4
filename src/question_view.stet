// Draws the question that q asks, below the machine, with the keys that answer it.
import extra/tui { Frame }
import ./stage { Area, Ink }

const card = Area { left: 18, top: 13, width: 44, height: 9 }

// This one has room to say what isn't saved.
const large_card = Area { left: 0, top: 12, width: stage.columns, height: 11 }

// Both cards are centered on the stage, and have their answers in the same columns.
const keys_column = 22
const effect_column = 43

const night_answers = [
  ("y", "Quit"),
  ("Space, Enter or p", "Carry on"),
  ("n or Esc", "Stay, and pause"),
]

// `unsaved` is what else would be lost, if a save has failed.
pub fn draw_in_night(edit frame: Frame, unsaved: Text?) {
  question = " Quit, and lose this night? "
  if unsaved is some(loss) {
    draw_with_loss(edit frame, question, "You'd also lose what isn't saved:", loss, night_answers)
    return
  }

  card.outline(edit frame, :red)
  stage.put_centered(edit frame, card.top + 2, question, Ink.red.block())
  put_answers(edit frame, card.top + 4, night_answers)
}

pub fn draw_between_nights(edit frame: Frame, loss: Str) {
  answers = [("y", "Quit"), ("n or Esc", "Go back"), ("Space, Enter or p", "Go back")]
  draw_with_loss(edit frame, " Quit, and lose what isn't saved? ", "You'd lose:", loss, answers)
}

fn draw_with_loss(edit frame: Frame, question: Str, lead: Str, loss: Str, answers: [(Str, Str)]) {
  large_card.outline(edit frame, :red)
  stage.put_centered(edit frame, large_card.top + 2, question, Ink.red.block())
  stage.put_centered(edit frame, large_card.top + 4, lead, Ink.plain.style())
  stage.put_centered(edit frame, large_card.top + 5, loss, Ink.red.bold())
  put_answers(edit frame, large_card.top + 7, answers)
}

fn put_answers(edit frame: Frame, top: Int, answers: [(Str, Str)]) {
  for row, (keys, effect) in answers {
    frame.put(keys_column, top + row, keys, Ink.gold.bold())
    frame.put(effect_column, top + row, effect, Ink.plain.style())
  }
}
