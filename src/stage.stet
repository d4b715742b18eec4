// The fixed area that the game is drawn on, and its colors. Nothing depends on color alone.
import extra/tui { Frame, Style }

pub const columns = 80
pub const rows = 24

// Whether a terminal of this size has no room for the stage.
pub fn is_too_small(width: Size, height: Size) -> Bool {
  claim result == (width < 80 or height < 24)

  width < columns or height < rows
}

// The game paints its own backdrop, so that it looks the same on a light terminal.
const backdrop: u8 = 233

pub table Ink | code: u8 {
  plain       | 253
  muted       | 245
  dark        | 239
  gold        | 220
  pink        | 211
  teal        | 73
  green       | 84
  red         | 203
}

pub fn Ink.style(self) -> Style {
  Style { color: :numbered(@code), background: :numbered(backdrop) }
}

pub fn Ink.bold(self) -> Style { Style { ..@style(), bold: true } }

// Dark text on a block of this ink.
pub fn Ink.block(self) -> Style { Style { ..@bold(), reverse: true } }

fn paint_backdrop(edit frame: Frame) {
  blank = " ".repeat(frame.columns)
  for row in 0..frame.rows { frame.put(0, row, blank, Ink.plain.style()) }
}

// Gives `draw` a blank stage, and puts the result in the middle of the screen.
pub fn draw_centered(edit screen: Frame, draw: fn(edit Frame)) {
  var stage = Frame.new((columns, rows))
  paint_backdrop(edit stage)
  draw(edit stage)

  paint_backdrop(edit screen)
  screen.put_frame(max(screen.columns - columns, 0) / 2, max(screen.rows - rows, 0) / 2, stage)
}

pub fn put_centered(edit frame: Frame, row: Int, text: Str, style: Style) {
  frame.put((frame.columns - text.char_count()) / 2, row, text, style)
}

// A rectangle on the stage, including its border.
pub data Area { left: Int, top: Int, width: Size, height: Size } where width >= 2

pub fn Area.outline(self, edit frame: Frame, ink: Ink, title: Str = "") {
  line = "─".repeat(@width - 2)
  inside = " ".repeat(@width - 2)
  frame.put(@left, @top, "╭{line}╮", ink.style())
  for row in 1..@height - 1 { frame.put(@left, @top + row, "│{inside}│", ink.style()) }
  frame.put(@left, @top + @height - 1, "╰{line}╯", ink.style())
  if not title.is_empty() { frame.put(@left + 2, @top, " {title} ", Ink.plain.bold()) }
}

// How far an area's entries are from each of its sides.
const margin = 3

// Writes a label at the left of one of the area's rows, and its value at the right.
pub fn Area.put_entry(
  self,
  edit frame: Frame,
  row: Int,
  label: Str,
  value: Str,
  ink: Ink = :plain,
) {
  frame.put(@left + margin, @top + row, label, Ink.plain.style())
  frame.put(@left + @width - margin - value.char_count(), @top + row, value, ink.bold())
}

// Draws the line that parts a list of entries from their total.
pub fn Area.put_divider(self, edit frame: Frame, row: Int) {
  frame.put(@left + margin, @top + row, "─".repeat(@width - 2 * margin), Ink.dark.style())
}
