// Passes the keys to the app, and draws it.
import colors { ColorSupport }
import extra/term_ui as ui
import extra/tui { Event, Frame }
import ./app { App, Preview }
import ./contrast
import ./gear { Kind }
import ./gear_view
import ./hike { Ending }
import ./kit { Aim }
import ./moor_view
import ./pack_view
import ./pages
import ./paint { bold, ink }
import ./preview_view
import ./status_view

const min_columns = 80
const min_rows = 24

// The help just fills the smallest window.
claim pages.help_rows == min_rows

const main_top = 2
const journal_top = main_top + pack_view.height + 1

// This runs again after every key, so the state only changes inside the handler.
pub fn show(edit app: App, palette: ColorSupport = :true_color) {
  ui.with_size((columns, rows) => {
    ui.intercept_keys(event => {
      is_taken = handle(edit app, event, columns, rows)
      if app.has_quit { ui.quit() }
      is_taken
    })

    ui.canvas((edit frame) => {
      draw(edit frame, app)
      contrast.make_readable(edit frame, palette)
    })
  })
}

fn is_too_small(columns: Int, rows: Int) -> Bool { columns < min_columns or rows < min_rows }

// Returns false for what's left to the library, such as Ctrl-C.
fn handle(edit app: App, event: Event, columns: Int, rows: Int) -> Bool {
  // In a window that's too small, a key can only ask a question, withdraw one or quit.
  claim if columns < 80 or rows < 24 {
    identical(app, App { ..old app, notice: app.notice, has_quit: app.has_quit })
  }

  :key(key, mods) = event else return false
  if not is_too_small(columns, rows) {
    if mods is :plain { app.press(key) }
  } else if mods is :plain {
    app.press_unseen(key)
  } else {
    app.withdraw_question()
  }

  mods is :plain
}

fn draw(edit frame: Frame, app: App) {
  clear_from(edit frame, 0)
  if is_too_small(frame.columns, frame.rows) {
    frame.put(0, 0, "Make the window {min_columns} by {min_rows}.", ink(paint.chalk))
    return draw_quit_question(edit frame, 0, 1, app)
  }

  match app.showing() {
    :help => draw_help(edit frame, app)
    :ending(ending) => draw_ending(edit frame, app, ending)
    :walk(:moor) => draw_moor(edit frame, app)
    :walk(:gear) => draw_gear(edit frame, app)
    :walk(:aiming(aim)) => draw_aiming(edit frame, app, aim)
    :walk(:preview(preview)) => draw_preview(edit frame, app, preview)
  }
}

fn draw_help(edit frame: Frame, app: App) {
  pages.draw_help(edit frame, app.seed)
  draw_quit_question(edit frame, 2, frame.rows - 2, app)
}

fn draw_ending(edit frame: Frame, app: App, ending: Ending) {
  pages.draw_ending(edit frame, main_top, app.hike, ending, app.seed)
  draw_surround(edit frame, app, pack_view.draw(app.hike.kit, []), [
    ("g", "go again on this moor"),
    ("n", "next moor"),
    ("q", "quit"),
  ])
}

fn draw_moor(edit frame: Frame, app: App) {
  status_view.draw_steps(edit frame, main_top, app.hike)
  frame.put_frame(0, main_top + 1, moor_view.draw(app.hike, pack_left(frame) - 1))
  draw_surround(edit frame, app, pack_view.draw(app.hike.kit, []), [
    ("←↑↓→", "walk"),
    ("space", "gear"),
    ("r", "repack"),
    ("v", "plan"),
    ("d", "dry gear"),
    ("z", "wait"),
    ("?", "help"),
    ("q", "quit"),
  ])
}

fn draw_gear(edit frame: Frame, app: App) {
  (carried, selected) = (app.hike.kit, app.selected)
  gear_view.draw(edit frame, main_top, app.hike, selected, app.wanted)
  is_packed = carried.item(selected).place is :packed(_, _)
  lit: List<Kind> = if is_packed { carried.in_the_way(selected) + [selected] } else { [] }
  draw_surround(edit frame, app, pack_view.draw(carried, lit), [
    ("r", "repack"),
    ("x", "stuff in"),
    ("v", "plan"),
    ("e", "empty"),
    ("d", "dry gear"),
    ("z", "wait"),
    ("space", "moor"),
    ("?", "help"),
  ])
}

fn draw_aiming(edit frame: Frame, app: App, aim: Aim) {
  gear_view.draw_aiming(edit frame, main_top, app.hike, app.selected, aim)
  settled = app.hike.kit.settled(app.selected, aim)
  draw_surround(edit frame, app, pack_view.draw_settling(app.hike.kit, settled), [
    ("←→", "move"),
    ("↑", "turn"),
    ("f", "fold"),
    ("↓", "let go"),
    ("h", "hang"),
    ("esc", "put down"),
  ])
}

fn draw_preview(edit frame: Frame, app: App, preview: Preview) {
  preview_view.draw(edit frame, main_top, app.hike, preview)

  // There's no pack to show for a plan that she wouldn't finish.
  pack = if preview.after.ending is none { pack_view.draw(preview.after.kit, []) } else { none }
  draw_surround(edit frame, app, pack, [
    ("↵", if preview.is_idle(app.hike) { "close" } else { "do it" }),
    ("e", if preview.plan.scope is :quick { "full plan" } else { "quick plan" }),
    ("f", if preview.plan.fold is :neat { "hasty folds" } else { "neat folds" }),
    ("esc", "back"),
    ("?", "help"),
  ])
}

fn pack_left(frame: Frame) -> Int { frame.columns - pack_view.width }

// Draws what's around the map, or whatever has its place. This has to come last, since the journal
// may cover the foot of that.
fn draw_surround(edit frame: Frame, app: App, pack: Frame?, keys: [(Str, Str)]) {
  status_view.draw_forecast(edit frame, app.hike)
  if pack is some(picture) { frame.put_frame(pack_left(frame), main_top, picture) }
  draw_walker_and_journal(edit frame, app)
  if app.notice is some(notice) {
    frame.put(1, frame.rows - 2, notice.message(), bold(paint.alarm))
  } else {
    status_view.draw_loose_gear(edit frame, frame.rows - 2, app.hike)
  }

  status_view.draw_keys(edit frame, frame.rows - 1, keys)
}

fn draw_quit_question(edit frame: Frame, column: Int, row: Int, app: App) {
  if app.notice is some(notice) and notice is :confirm_quitting {
    frame.put(column, row, notice.message().pad_end(frame.columns), bold(paint.alarm))
  }
}

fn clear_from(edit frame: Frame, top: Int) {
  for row in top..frame.rows {
    frame.put(0, row, " ".repeat(frame.columns), ink(paint.chalk))
  }
}

// If the vital news needs more rows than the journal has, it takes them from above until the next
// key.
fn draw_walker_and_journal(edit frame: Frame, app: App) {
  bottom = frame.rows - 2
  var top = journal_top
  if app.has_just_acted {
    news = app.hike.journal[app.first_new_note..]
    top = min(top, bottom - status_view.vital_news_in(news, frame.columns).size)
  }

  clear_from(edit frame, top - 1)
  status_view.draw_walker(edit frame, top - 1, app.hike)
  status_view.draw_journal(edit frame, top, bottom - top, app.hike.journal, app.first_new_note)
}
