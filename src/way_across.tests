// Every moor can be crossed without wading.
import ./body { Body }
import ./hike { Hike, set_body, set_weather }
import ./routes { Routes }
import ./weather

test "the far station can be reached without wading" (seed: u32) {
  moor = moor_for(seed)
  expect reachable(moor, [:river]).has(moor.finish)
}

test "tarns don't cut off the bridges of these moors" {
  moor = moor_for(each(31, 57, 58, 72, 76, 218))
  expect reachable(moor, [:river]).has(moor.finish)
}

test "one square of moor 31's 43 tarns is enough to drain" {
  expect moor_for(31).squares.count(terrain => terrain == :tarn) == 42
}

// She never tires or chills, so only the land and the rivers can hold her up.
test "there's a way across in time with no waiting, even if the rivers never fall" {
  var walk = Hike.new(u32(each(0..100)))
  if each(false, true) { set_weather(edit walk, weather.constant(:rain)) }
  var ways = Routes {}
  while walk.ending is none {
    set_body(edit walk, Body {})
    walk.walk(ways.best_step(walk, walk.moor.finish) else panic("she has to wait"))
  }

  expect walk.ending == :caught_train
}
