// One pass of the game: it takes a key or a beat of the timer, and then draws the screen.
import extra/term_ui as ui
import ./app { App }
import ./app_view
import ./key_rules
import ./keys
import ./stage
import ./week_rules

// This runs again after every key or timer, so a change that mustn't be repeated needs a handler.
pub fn show(edit app: App) {
  claim key_rules.are_kept(old app, app)
  claim week_rules.are_kept(old app, app)
  claim before ui.quit() { key_rules.may_quit(old app) }

  // No key needs Shift or Ctrl, and each beat of the timer is a tick.
  claim before ui.is_pressed(_, mods, _) { mods is :plain }
  claim before ui.every(_, period) { period == 25ms }

  ui.with_size((columns, rows) => {
    // These two claims need the size, which is known only in here. The night stands still while
    // the player can't see all of it, and so does the question.
    claim (stage.is_too_small returned true) == (columns < 80 or rows < 24)
    claim if columns < 80 or rows < 24 {
      identical(app.game, old app.game)
        and (identical(app, (old app).without_ledger_ticks()) or ui.quit called)
    }

    if stage.is_too_small(columns, rows) {
      app.restart_ledger_delay()
      keys.handle_in_small_terminal(edit app)
      return app_view.ask_for_room(columns, rows, app)
    }

    keys.handle(edit app)
    ui.canvas((edit screen) => {
      stage.draw_centered(edit screen, (edit frame) => app_view.draw(edit frame, app))
    })
  })
}
