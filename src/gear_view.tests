// What the gear list and packing by hand show, and what their keys do.
import ./hike { hike_over, set_ground, set_time }
import ./weather
import ./window { down, enter, escape, left, on_moor, right, screen_after, tab, up }

test "Tab and Enter open the list, and Tab and Escape close it" {
  var window = on_moor(7)
  map = window.screen()
  for (open, close) in [(tab, tab), (enter, escape)] {
    expect window.type_in(open).contains("▸t tent") and window.type_in(close) == map
  }

  expect window.clock() == "08:00"
}

test "a thing's letter shows what's in its way, and costs nothing" {
  screen = screen_after(1, "c")
  expect screen.contains("▸c raincoat") and screen.contains("3 things to lay out first: 8 min.")
  expect screen.contains("08:00")
}

test "the letter again uses it, and what covered it is shown lying out" {
  expect screen_after(1, "cc").contains("Out: jumper socks stove Worn: coat")
}

// The things whose rows begin with a star. The text has no colours.
fn marked_on(screen: Str) -> List<Kind> {
  rows = screen.lines().filter(line => line.starts_with("*"))
  kinds = Kind.all.filter(kind => rows.any(row => row[3..].starts_with(kind.title)))
  expect kinds.size == rows.size
  kinds
}

test "the gear list marks what's in the way of the thing that's picked" {
  var window = on_moor(7)
  expect marked_on(window.type_in("s")) == [:tent, :food]
  expect marked_on(window.type_in("b")) == [:tent, :socks, :stove, :food, :lamp]
  expect marked_on(window.type_in("t")) == []
}

// The start of each row of the gear list that has a number beside its name.
fn numbered_on(screen: Str) -> List<Text> {
  starts = screen.lines()[3..15].map(row => row.char_list()[3..17].map(each => "{each}").join(""))
  starts.filter(start => not start.ends_with(" ")).map(start => start.words().list().join(" "))
}

test "two things can be wanted, and the second moves up if the first goes" {
  var window = on_moor(7)
  screen = window.type_in("c+f+m+")
  expect numbered_on(screen) == ["raincoat 1", "food 2"]
  expect screen.contains("Only two things can be wanted.")
  later = window.type_in("c+")
  expect numbered_on(later) == ["food 1"] and later.contains("08:00")
  expect numbered_on(window.type_in("b+")) == ["sleeping bag 2", "food 1"]
}

test "there's nothing to repack or dry at first, and a thing is only hung once" {
  var window = on_moor(7)
  expect window.type_in("r").contains("Nothing is laid out.")
  expect window.type_in("d").contains("There's no wet gear to lay out.")
  expect window.clock() == "08:00"
  expect window.type_in("th").contains("tent           dangling") and window.clock() == "08:03"
  expect window.type_in("h").contains("That's dangling already.") and window.clock() == "08:03"
}

test "the list says where a thing was left, and she can't use it or lay it out from here" {
  var window = on_moor(7)
  screen = window.type_in("tu {right}y{up}t")
  expect screen.contains("tent           gone") and screen.contains("It lies 1 west and 1 south.")
  expect window.clock() == "08:50"
  expect window.type_in(each("t", "u")).contains("She'd have to go back for that.")
  expect window.clock() == "08:50"
}

test "a flat lamp can be taken off, but not put on again" {
  var window = on_moor(7)
  expect window.type_in("ccjjrllr" + "z".repeat(10)).contains("The lamp flickers and dies.")
  expect window.clock() == "13:54"
  screen = window.type_in("ll")
  expect screen.contains("She takes off the lamp.") and screen.contains("Lasts 0 min")
  expect window.clock() == "13:56"
  expect window.type_in("l").contains("The lamp's battery is flat.") and window.clock() == "13:56"
}

test "packing by hand shows what each fold costs" {
  screen = screen_after(1, "tp")
  expect screen.contains("▸dry and neat: 8 cells, 10 min")
  expect screen.contains(" dry and hasty: 10 cells, 1 min")
}

test "a hard thing has only one fold, and stays in her hands if it would stick out" {
  var window = on_moor(7)
  held = window.type_in("fp")
  expect held.contains("▸rigid: 4 cells, 1 min") and held.count("cells,") == 1
  expect window.clock() == "08:02" and window.type_in("f") == held
  expect window.type_in(left).contains("It would stick out of the top.")
  screen = window.type_in(down)
  expect screen.contains("It won't go in like that.") and screen.contains("Packing the food")
  expect window.clock() == "08:02"
}

fn Hike.gear_list(self, selected: Kind) -> Text {
  var frame = Frame.new((80, 24))
  draw(edit frame, 0, self, selected, [])
  frame.text()
}

test "reaching a thing takes as long as the gear list says" (seed: u32, kind: Kind) {
  var walk = hike_over([], :rain, seed)
  promise = walk.gear_list(kind)
  walk.reach(kind)
  expect promise.contains("to lay out first: {walk.time - weather.setting_out} min.")
}

test "the gear list doesn't offer sleep until dawn if it'll be dawn before the bag is out" {
  var walk = hike_over([], :clear)
  set_time(edit walk, weather.day + weather.dawn - 5)
  expect not walk.gear_list(:bag).contains("Sleep until dawn")
}

test "she sleeps for as long as the gear list says, whenever she turns in" {
  var walk = hike_over([], :clear, u32(each(0..3)))
  set_ground(edit walk, walk.moor.start, :bothy)
  set_time(edit walk, each(18 * 60, 20 * 60, 30 * 60) + each(-25..=1))
  (promise, in_bed) = (walk.gear_list(:bag), walk.time + walk.minutes_to_reach(:bag))
  walk.use(:bag)
  if promise.contains("Sleep until dawn") {
    expect weather.clock(walk.time) == "Day 2 06:00"
  } else {
    expect promise.contains("Nap two hours") and walk.time == in_bed + 2 * 60
  }
}
