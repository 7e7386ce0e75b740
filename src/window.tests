// The whole game in a window with no terminal, for the tests that type keys and read the screen.
// A test that needs no screen can press letters more quickly with `press_each`, in app.tests.
import colors { ColorSupport }
import extra/term_ui as ui
import extra/tui { Frame }
import ./app { App }
import ./view
import ./weather

// What a terminal sends for each key.
pub const up = "\x1b[A"
pub const down = "\x1b[B"
pub const right = "\x1b[C"
pub const left = "\x1b[D"
pub const enter = "\r"
pub const escape = "\x1b"
pub const tab = "\t"
pub const ctrl_a = "\x01"

// The smallest window that shows the game, and one that's too small.
pub const roomy = (80, 24)
pub const tiny = (40, 10)

pub data Window { game: App, session: ui.Session, palette: ColorSupport }

pub fn Window.new(
  take game: App,
  size: (Int, Int) = roomy,
  palette: ColorSupport = :true_color,
) -> Window {
  Window { game, session: ui.Session.new(size), palette }
}

// A walk on this moor, once the opening help is closed and these keys have been typed.
pub fn on_moor(
  seed: u32,
  keys: Str = "",
  size: (Int, Int) = roomy,
  palette: ColorSupport = :true_color,
) -> Window {
  var window = Window(App.new(seed), size, palette)
  _ = window.type_in(keys)
  window
}

// The text on the screen of such a walk.
pub fn screen_after(seed: u32, keys: Str, size: (Int, Int) = roomy) -> Text {
  var window = Window(App.new(seed), size)
  window.type_in(keys)
}

// Types these keys, and returns the text on the screen. As in main, Escape is never read as Alt.
pub fn Window.type_in(edit self, keys: Str) -> Text {
  @session.send_keys(keys, uses_alt: false)
  @screen()
}

// The same, after resizing the window.
pub fn Window.type_at(edit self, size: (Int, Int), keys: Str = "") -> Text {
  @session.resize(size)
  @type_in(keys)
}

pub fn Window.screen(edit self) -> Text { @frame().text() }

// The screen with its colours.
pub fn Window.frame(edit self) -> Frame {
  edit game = @game
  @session.render((edit provider) => with ui.View = edit provider {
    view.show(edit game, @palette)
  })
}

// The time of day, such as "08:00".
pub fn Window.clock(self) -> Text { weather.clock(@game.hike.time).last_bytes(5) }
