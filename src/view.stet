// Passes the keys to the app, and draws it.
import extra/term_ui as ui
import extra/tui { Frame, Style }
import ./app { App }
import ./pack_view

// This runs again after every key, so the state only changes inside the handler.
pub fn show(edit app: App) {
  ui.intercept_keys(event => {
    :key(key, :plain) = event else return false
    app.press(key)
    if app.has_quit { ui.quit() }
    true
  })

  ui.canvas((edit frame) => draw(edit frame, app))
}

fn draw(edit frame: Frame, app: App) {
  frame.put(1, 0, "It Fit This Morning", Style { bold: true })
  frame.put_frame(1, 2, pack_view.draw(app.kit, []))
}
