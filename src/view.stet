// What the screen shows, and what each key does.
import extra/term_ui as ui
import extra/tui { Frame, Key }
import ./diner_view
import ./game { Game }
import ./machine_view
import ./stage { Ink }
import ./ticks { tick_length }

// This runs again after every key or timer, so the state changes only inside a handler.
pub fn show(edit game: Game) {
  if is_any_pressed([:left, :char('a')]) { game.night.drive(:left) }
  if is_any_pressed([:right, :char('d')]) { game.night.drive(:right) }
  if is_any_pressed([:down, :char('s')]) { game.night.drive(:brake) }
  if is_any_pressed([:up, :char('w'), :char(' ')]) { game.night.use_gripper() }
  if ui.is_pressed(:char('q')) { ui.quit() }
  if ui.every("tick", tick_length) { game.tick() }

  ui.canvas(
    (edit screen) => stage.draw_centered(edit screen, (edit frame) => draw(edit frame, game))
  )
}

fn is_any_pressed(keys: [Key]) -> Bool { keys.any(key => ui.is_pressed(key)) }

fn draw(edit frame: Frame, game: Game) {
  machine_view.draw(edit frame, game.night)
  diner_view.draw(edit frame, game.night)
  help = "← → drive   ↓ brake   Space brake and grab, file or play   q quit"
  stage.put_centered(edit frame, stage.rows - 1, help, Ink.muted.style())
}
