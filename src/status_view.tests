// The rows above and below the map.
import ./hike { hike_over, move_to }
import ./square { Square }

// What the screen says is left, with her this far west and south of the far station.
fn distance_shown(west: Int, south: Int) -> Text {
  var walk = hike_over([]), frame = Frame.new((80, 2))
  move_to(edit walk, Square { x: walk.moor.finish.x - west, y: walk.moor.finish.y + south })
  draw_forecast(edit frame, walk)
  frame.text().lines()[1].first_bytes(17).trim()
}

fn squares_left(west: Int, south: Int) -> Int? { distance_shown(west, south).cut(' ').0.to_int() }

test "there are still squares left if she reaches the east edge away from the station" {
  expect distance_shown(0, -1) == "1 square left"
}

test "no squares are left at the station, and each step away from it adds one" {
  // The far station of this moor is in row 13.
  (west, north) = (each(0, 1, 35, 70), each(0..13))
  here = squares_left(west, -north) else panic("it's a number")
  expect squares_left(west + 1, -north) == here + 1 and squares_left(west, -north - 1) == here + 1
  expect squares_left(0, 0) == 0 and squares_left(0, 1) == 1
}
