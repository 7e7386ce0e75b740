// The rows above and below the map.
import ./app { App }
import ./hike { hike_over, move_to }
import ./square { Square }
import ./window { right, screen_after }

// What the screen says is left, with her this far west and south of the far station.
fn distance_shown(west: Int, south: Int) -> Text {
  var walk = hike_over([]), frame = Frame.new((80, 2))
  move_to(edit walk, Square { x: walk.moor.finish.x - west, y: walk.moor.finish.y + south })
  draw_forecast(edit frame, walk)
  frame.text().lines()[1].first_bytes(17).trim()
}

fn squares_left(west: Int, south: Int) -> Int? { distance_shown(west, south).cut(' ').0.to_int() }

test "there are still squares left if she reaches the east edge away from the station" {
  expect distance_shown(0, -1) == "1 square left"
}

test "no squares are left at the station, and each step away from it adds one" {
  // The far station of this moor is in row 13.
  (west, north) = (each(0, 1, 35, 70), each(0..13))
  here = squares_left(west, -north) else panic("it's a number")
  expect squares_left(west + 1, -north) == here + 1 and squares_left(west, -north - 1) == here + 1
  expect squares_left(0, 0) == 0 and squares_left(0, 1) == 1
}

test "the forecast's longest words don't run together" {
  screens = List.filled_by(24, waits => screen_after(1, "z".repeat(waits)))
  expect screens.any(screen => screen.contains("drizzle? rain?"))
  expect not screens.any(screen => screen.contains("?drizzle") or screen.contains("?rain"))
}

test "she's warned that she's getting cold, well before she has to be rescued" {
  var app = App.new(1)
  while not app.hike.body.is_shivering() { app.press(:char('z')) }
  screen = screen_after(1, "z".repeat((app.hike.time - weather.setting_out) / 30))
  expect screen.contains("She's shivering.")
    and screen.contains("↓")
    and not app.hike.body.is_numb()
}

test "a long night's weather doesn't push bad news off the screen" {
  var frame = Frame.new((80, 3))
  var notes: List<Note> = [Note { text: "She has lost the tent.", news: :bad }]
  notes.grow_by(20, Note { text: "It's grey, but dry.", news: :ordinary })
  draw_journal(edit frame, 0, 3, notes, 0)
  expect frame.text().contains("lost the tent")
}

test "a lot of bad news doesn't push the first of it off the screen" {
  screen = screen_after(1, "e" + right + "y")
  expect screen.contains("leaves the tent behind") and screen.contains("the first aid behind")
}
