// What the screen shows, and what each key does.
import extra/term_ui as ui
import extra/tui { Frame, Key }
import ./closing_view
import ./diner_view
import ./game { Game }
import ./machine_view
import ./stage { Ink }
import ./ticks { tick_length }

// This runs again after every key or timer, so the state changes only inside a handler.
pub fn show(edit game: Game) {
  if game.night.is_closed() { offer_another_night(edit game) } else { play(edit game) }
  if ui.is_pressed(:char('q')) { ui.quit() }

  ui.canvas((edit screen) => {
    stage.draw_centered(edit screen, (edit frame) => draw(edit frame, game))
  })
}

fn play(edit game: Game) {
  if is_any_pressed([:left, :char('a')]) { game.night.drive(:left) }
  if is_any_pressed([:right, :char('d')]) { game.night.drive(:right) }
  if is_any_pressed([:down, :char('s')]) { game.night.drive(:brake) }
  if is_any_pressed([:up, :char('w'), :char(' ')]) { game.night.use_gripper() }
  if ui.every("tick", tick_length) { game.tick() }
}

// None of these keys is used in play, so a late press can't dismiss the tally.
fn offer_another_night(edit game: Game) {
  if ui.is_pressed(:enter) { game = Game.new(game.number +% 1) }
  if ui.is_pressed(:char('r')) { game = Game.new(game.number) }
}

fn is_any_pressed(keys: [Key]) -> Bool { keys.any(key => ui.is_pressed(key)) }

fn draw(edit frame: Frame, game: Game) {
  machine_view.draw(edit frame, game.night)
  if game.night.is_closed() {
    closing_view.draw(edit frame, game)
    put_help(edit frame, "Enter next night   r replay this night   q quit")
  } else {
    diner_view.draw(edit frame, game.night)
    put_help(edit frame, "← → drive   ↓ brake   Space brake and grab, file or play   q quit")
  }
}

fn put_help(edit frame: Frame, help: Str) {
  stage.put_centered(edit frame, stage.rows - 1, help, Ink.muted.style())
}
