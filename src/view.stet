// Passes the keys to the app, and draws it.
import extra/term_ui as ui
import extra/tui { Frame }
import ./app { App }
import ./moor_view
import ./pack_view
import ./paint { bold, ink }
import ./status_view

const min_columns = 80
const min_rows = 24

const main_top = 2
const walker_row = main_top + pack_view.height
const journal_top = walker_row + 1

// This runs again after every key, so the state only changes inside the handler.
pub fn show(edit app: App) {
  ui.intercept_keys(event => {
    :key(key, :plain) = event else return false
    app.press(key)
    if app.has_quit { ui.quit() }
    true
  })

  ui.canvas((edit frame) => draw(edit frame, app))
}

fn draw(edit frame: Frame, app: App) {
  for row in 0..frame.rows {
    frame.put(0, row, " ".repeat(frame.columns), ink(paint.chalk))
  }

  if frame.columns < min_columns or frame.rows < min_rows {
    return frame.put(0, 0, "Make the window {min_columns} by {min_rows}.", ink(paint.chalk))
  }

  pack_left = frame.columns - pack_view.width
  status_view.draw_forecast(edit frame, app.hike)
  frame.put_frame(0, main_top + 1, moor_view.draw(app.hike, pack_left - 1))
  frame.put_frame(pack_left, main_top, pack_view.draw(app.hike.kit, []))
  status_view.draw_walker(edit frame, walker_row, app.hike)

  journal_rows = frame.rows - journal_top - 2
  status_view.draw_journal(edit frame, journal_top, journal_rows, app.hike, app.first_new_note)
  frame.put(1, frame.rows - 2, app.notice, bold(paint.alarm))
  status_view.draw_keys(edit frame, frame.rows - 1, [("←↑↓→", "walk"), ("q", "quit")])
}
