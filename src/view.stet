// Passes the keys to the app, and draws it.
import extra/term_ui as ui
import extra/tui { Frame, Style }
import ./app { App }
import ./gear { Kind }

// This runs again after every key, so the state only changes inside the handler.
pub fn show(edit app: App) {
  ui.intercept_keys(event => {
    :key(key, :plain) = event else return false
    app.press(key)
    if app.has_quit { ui.quit() }
    true
  })

  ui.canvas((edit frame) => draw(edit frame))
}

fn draw(edit frame: Frame) {
  frame.put(1, 0, "It Fit This Morning", Style { bold: true })
  for row, kind in Kind.all { frame.put(1, 2 + row, kind.title, Style {}) }
}
