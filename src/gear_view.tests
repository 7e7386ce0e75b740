// What the gear list and packing by hand show, and what their keys do.
import ./hike { hike_over, set_ground, set_time }
import ./weather
import ./window { down, enter, escape, left, on_moor, right, tab, up }

test "Tab and Enter open the list, and Tab and Escape close it" {
  var window = on_moor(7)
  map = window.screen()
  for (open, close) in [(tab, tab), (enter, escape)] {
    expect window.type_in(open).contains("▸t tent") and window.type_in(close) == map
  }

  expect window.clock() == "08:00"
}

test "there's nothing to repack or dry at first, and a thing is only hung once" {
  var window = on_moor(7)
  expect window.type_in("r").contains("Nothing is laid out.")
  expect window.type_in("d").contains("There's no wet gear to lay out.")
  expect window.clock() == "08:00"
  expect window.type_in("th").contains("tent           dangling") and window.clock() == "08:03"
  expect window.type_in("h").contains("That's dangling already.") and window.clock() == "08:03"
}

test "the list says where a thing was left, and she can't use it or lay it out from here" {
  var window = on_moor(7)
  screen = window.type_in("tu {right}y{up}t")
  expect screen.contains("tent           gone") and screen.contains("It lies 1 west and 1 south.")
  expect window.clock() == "08:50"
  expect window.type_in(each("t", "u")).contains("She'd have to go back for that.")
  expect window.clock() == "08:50"
}

test "a flat lamp can be taken off, but not put on again" {
  var window = on_moor(7)
  expect window.type_in("ccjjrllr" + "z".repeat(10)).contains("The lamp flickers and dies.")
  expect window.clock() == "13:54"
  screen = window.type_in("ll")
  expect screen.contains("She takes off the lamp.") and screen.contains("Lasts 0 min")
  expect window.clock() == "13:56"
  expect window.type_in("l").contains("The lamp's battery is flat.") and window.clock() == "13:56"
}

test "a hard thing has only one fold, and stays in her hands if it would stick out" {
  var window = on_moor(7)
  held = window.type_in("fp")
  expect held.contains("▸rigid: 4 cells, 1 min") and held.count("cells,") == 1
  expect window.clock() == "08:02" and window.type_in("f") == held
  expect window.type_in(left).contains("It would stick out of the top.")
  screen = window.type_in(down)
  expect screen.contains("It won't go in like that.") and screen.contains("Packing the food")
  expect window.clock() == "08:02"
}

fn Hike.gear_list(self, selected: Kind) -> Text {
  var frame = Frame.new((80, 24))
  draw(edit frame, 0, self, selected, [])
  frame.text()
}

test "reaching a thing takes as long as the gear list says" (seed: u32, kind: Kind) {
  var walk = hike_over([], :rain, seed)
  promise = walk.gear_list(kind)
  walk.reach(kind)
  expect promise.contains("to lay out first: {walk.time - weather.setting_out} min.")
}

test "the gear list doesn't offer sleep until dawn if it'll be dawn before the bag is out" {
  var walk = hike_over([], :clear)
  set_time(edit walk, weather.day + weather.dawn - 5)
  expect not walk.gear_list(:bag).contains("Sleep until dawn")
}

test "she sleeps for as long as the gear list says, whenever she turns in" {
  var walk = hike_over([], :clear, u32(each(0..3)))
  set_ground(edit walk, walk.moor.start, :bothy)
  set_time(edit walk, each(18 * 60, 20 * 60, 30 * 60) + each(-25..=1))
  (promise, in_bed) = (walk.gear_list(:bag), walk.time + walk.minutes_to_reach(:bag))
  walk.use(:bag)
  if promise.contains("Sleep until dawn") {
    expect weather.clock(walk.time) == "Day 2 06:00"
  } else {
    expect promise.contains("Nap two hours") and walk.time == in_bed + 2 * 60
  }
}
