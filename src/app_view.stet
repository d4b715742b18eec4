// Draws whichever screen is up, from the parts that the other views draw.
import extra/term_ui as ui
import extra/tui { Frame }
import ./app { App }
import ./closing_view
import ./diner_view
import ./help_view
import ./machine_view
import ./question_view
import ./stage { Ink }
import ./week_view
import ./wording

pub fn draw(edit frame: Frame, app: App) {
  if app.screen != :ledger {
    machine_view.draw(edit frame, app.game.night, app.progress?.tomorrows_favorites() else [])
  }

  if app.progress is some(progress) { week_view.draw_status(edit frame, progress) }
  if app.is_asking { draw_question(edit frame, app) } else { draw_screen(edit frame, app) }
}

fn draw_question(edit frame: Frame, app: App) {
  unsaved = unsaved_text(app)
  if app.is_in_night() { return question_view.draw_in_night(edit frame, unsaved) }

  loss = unsaved else panic("between nights, q asks only if something isn't saved")
  question_view.draw_between_nights(edit frame, loss)
}

fn draw_screen(edit frame: Frame, app: App) {
  is_week = app.progress is not none
  match app.screen {
    :opening => {
      is_replay = app.progress is some(progress) and progress.has_closed_today()
      name = night_name(app)
      help_view.draw(edit frame, if is_replay { "{name}, again" } else { name }, is_week)
      put_keys(edit frame, "Space open the diner   q quit")
    }
    :playing => {
      diner_view.draw(edit frame, app.game.night)
      put_keys(
        edit frame,
        "← → drive   ↓ brake   Space brake and grab, file or play   p pause   q quit",
      )
    }
    :paused => {
      help_view.draw(edit frame, "Paused", is_week)
      put_keys(edit frame, "Space carry on   q quit")
    }
    :tally => {
      closing_view.draw(edit frame, app.game.night, night_name(app))
      next = if app.today() == :sunday { "the ledger" } else { "next night" }
      put_keys(edit frame, "Enter {next}   r replay this night   q quit")
    }
    :ledger => {
      progress = app.progress else panic("only a week has a ledger")
      week_view.draw_ledger(edit frame, progress.week)
      next = if app.can_leave_ledger() { "Enter next week (the rack is kept)   " } else { "" }
      put_keys(edit frame, "{next}q quit")
    }
  }
}

fn night_name(app: App) -> Text {
  if app.today() is some(day) { "{day.called}" } else { "Night {app.game.number}" }
}

fn put_keys(edit frame: Frame, keys: Str) {
  stage.put_centered(edit frame, stage.rows - 1, keys, Ink.muted.style())
}

pub fn ask_for_room(columns: Size, rows: Size, app: App) {
  if unsaved_text(app) is some(loss) { ui.text("Not saved: {loss}.") }
  ui.text(
    "The jukebox needs a terminal of {stage.columns} by {stage.rows}, and this is {columns} by {rows}. Enlarge it, or press q to quit."
  )
}

fn unsaved_text(app: App) -> Text? { wording.unsaved_text(try app.progress) }
