// Passes the keys to the app, and draws it.
import colors { ColorSupport }
import extra/term_ui as ui
import extra/tui { Event, Frame }
import ./app { App }
import ./contrast
import ./gear_view
import ./moor_view
import ./pack_view
import ./pages
import ./paint { bold, ink }
import ./preview_view
import ./status_view

const min_columns = 80
const min_rows = 24

const main_top = 2
const journal_top = main_top + pack_view.height + 1

// This runs again after every key, so the state only changes inside the handler.
pub fn show(edit app: App, palette: ColorSupport = :true_color) {
  ui.with_size((columns, rows) => {
    ui.intercept_keys(event => {
      is_taken = handle(edit app, event, columns, rows)
      if app.has_quit { ui.quit() }
      is_taken
    })

    ui.canvas((edit frame) => {
      draw(edit frame, app)
      contrast.make_readable(edit frame, palette)
    })
  })
}

fn is_too_small(columns: Int, rows: Int) -> Bool { columns < min_columns or rows < min_rows }

// Returns false for what's left to the library, such as Ctrl-C.
fn handle(edit app: App, event: Event, columns: Int, rows: Int) -> Bool {
  // In a window that's too small, a key can only ask a question, withdraw one or quit.
  claim if columns < 80 or rows < 24 {
    identical(app, App { ..old app, notice: app.notice, has_quit: app.has_quit })
  }

  :key(key, mods) = event else return false
  if not is_too_small(columns, rows) {
    if mods is :plain { app.press(key) }
  } else if mods is :plain {
    app.press_unseen(key)
  } else {
    app.withdraw_question()
  }

  mods is :plain
}

fn draw(edit frame: Frame, app: App) {
  clear_from(edit frame, 0)
  if is_too_small(frame.columns, frame.rows) {
    frame.put(0, 0, "Make the window {min_columns} by {min_rows}.", ink(paint.chalk))
    return draw_quit_question(edit frame, 0, 1, app)
  }

  if app.shows_help {
    pages.draw_help(edit frame, app.seed)
    return draw_quit_question(edit frame, 2, frame.rows - 2, app)
  }

  pack_left = frame.columns - pack_view.width
  status_view.draw_forecast(edit frame, app.hike)
  match app.screen {
    _ if app.hike.ending is some(ending) =>
      pages.draw_ending(edit frame, main_top, app.hike, ending, app.seed)
    :preview(preview) => preview_view.draw(edit frame, main_top, app.hike, preview)
    :moor => {
      status_view.draw_steps(edit frame, main_top, app.hike)
      frame.put_frame(0, main_top + 1, moor_view.draw(app.hike, pack_left - 1))
    }
    :gear => gear_view.draw(edit frame, main_top, app.hike, app.selected, app.wanted)
    :aiming(aim) => gear_view.draw_aiming(edit frame, main_top, app.hike, app.selected, aim)
  }

  if pack_picture(app) is some(picture) { frame.put_frame(pack_left, main_top, picture) }
  draw_walker_and_journal(edit frame, app)
  if app.notice is some(notice) {
    frame.put(1, frame.rows - 2, notice.message(), bold(paint.alarm))
  } else {
    status_view.draw_loose_gear(edit frame, frame.rows - 2, app.hike)
  }

  status_view.draw_keys(edit frame, frame.rows - 1, keys_for(app))
}

fn draw_quit_question(edit frame: Frame, column: Int, row: Int, app: App) {
  if app.notice is some(notice) and notice is :confirm_quitting {
    frame.put(column, row, notice.message().pad_end(frame.columns), bold(paint.alarm))
  }
}

fn clear_from(edit frame: Frame, top: Int) {
  for row in top..frame.rows {
    frame.put(0, row, " ".repeat(frame.columns), ink(paint.chalk))
  }
}

// If the vital news needs more rows than the journal has, it takes them from above until the next
// key.
fn draw_walker_and_journal(edit frame: Frame, app: App) {
  bottom = frame.rows - 2
  var top = journal_top
  if app.has_just_acted {
    news = app.hike.journal[app.first_new_note..]
    top = min(top, bottom - status_view.vital_news_in(news, frame.columns).size)
  }

  clear_from(edit frame, top - 1)
  status_view.draw_walker(edit frame, top - 1, app.hike)
  status_view.draw_journal(edit frame, top, bottom - top, app.hike.journal, app.first_new_note)
}

// There's none for a plan that she wouldn't finish.
fn pack_picture(app: App) -> Frame? {
  carried = app.hike.kit
  match app.screen {
    _ if app.hike.ending is not none => pack_view.draw(carried, [])
    :preview(preview) => if preview.after.ending is none {
      pack_view.draw(preview.after.kit, [])
    } else {
      none
    }
    :aiming(aim) => pack_view.draw_settling(carried, carried.settled(app.selected, aim))
    :gear if carried.item(app.selected).place is :packed(_, _) =>
      pack_view.draw(carried, carried.in_the_way(app.selected) + [app.selected])
    else => pack_view.draw(carried, [])
  }
}

fn keys_for(app: App) -> List<(Str, Str)> {
  match app.screen {
    _ if app.hike.ending is not none => [
      ("g", "go again on this moor"),
      ("n", "next moor"),
      ("q", "quit"),
    ]
    :preview(preview) => [
      ("↵", if preview.is_idle(app.hike) { "close" } else { "do it" }),
      ("e", if preview.plan.scope is :quick { "full plan" } else { "quick plan" }),
      ("f", if preview.plan.fold is :neat { "hasty folds" } else { "neat folds" }),
      ("esc", "back"),
      ("?", "help"),
    ]
    :moor => [
      ("←↑↓→", "walk"),
      ("space", "gear"),
      ("r", "repack"),
      ("v", "plan"),
      ("d", "dry gear"),
      ("z", "wait"),
      ("?", "help"),
      ("q", "quit"),
    ]
    :gear => [
      ("r", "repack"),
      ("x", "stuff in"),
      ("v", "plan"),
      ("e", "empty"),
      ("d", "dry gear"),
      ("z", "wait"),
      ("space", "moor"),
      ("?", "help"),
    ]
    :aiming(_) => [
      ("←→", "move"),
      ("↑", "turn"),
      ("f", "fold"),
      ("↓", "let go"),
      ("h", "hang"),
      ("esc", "put down"),
    ]
  }
}
