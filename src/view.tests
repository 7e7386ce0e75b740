// The screen as a whole: its questions, and what keys do in a window of any size.
import random
import ./weather
import ./window {
  Window, ctrl_a, down, enter, left, on_moor, right, roomy, screen_after, tab, tiny, up,
}

test "the pack shows each thing by name" {
  expect ["tent", "bag", "stove", "lamp"].all(name => screen_after(1, "").contains(name))
}

test "an arrow takes a step, which moves the clock on" {
  expect screen_after(1, "").contains("Day 1 08:00") and screen_after(1, "").contains("77 squares")
  expect not screen_after(1, right).contains("08:00")
    and screen_after(1, right).contains("76 squares")
}

test "a step that's refused says why" { expect screen_after(1, left).contains("no way through") }

test "the screen asks before she gives up, or leaves gear" {
  expect screen_after(1, "q").contains("Press q again to give up the walk.")
  expect screen_after(1, "lu " + right)
    .contains("still laid out! Press r to repack, or y to walk on")
}

test "a small window asks for more room, and a huge one works" {
  expect screen_after(1, "", each((79, 24), (80, 23))).contains("Make the window 80 by 24.")
  expect screen_after(1, "", (300, 90)).contains("@")
}

test "the rows that bad news borrows go back to the map and the pack at the next key" {
  expect not screen_after(1, "e" + right + "y").contains("┗━")
  expect screen_after(1, "e" + right + "y").contains("warmth")
  expect screen_after(1, "e" + right + "y ").contains("┗━")
}

const question = "Press q again to give up the walk."

test "keys do nothing while the window is too small" {
  var window = on_moor(7)
  before = window.type_at(roomy)
  _ = window.type_at(each(tiny, (79, 24), (80, 23)), "z{right}e?")
  expect window.type_at(roomy) == before
  expect before.contains("08:00") and before.contains("75 squares left") and before.contains("@")
  expect window.game.hike.kit.items.all(item => item.place is :packed(_, _))
}

test "a small window asks before she gives up, and leaves what she's holding in her hands" {
  var window = on_moor(7)
  before = window.type_at(roomy, "tp")
  expect window.type_at(tiny, "q").lines()[1].trim_end() == question
  expect not window.type_at(tiny, down).contains("Press q")
  expect window.type_at(roomy) == before
  expect before.contains("08:02") and before.contains("Packing the tent")
  _ = window.type_at(tiny, "qq")
  expect window.session.has_quit()
}

test "a y in a small window withdraws the question about leaving gear" {
  var window = on_moor(7)
  expect window.type_at(roomy, "e{right}").contains("still laid out!")
  _ = window.type_at(tiny, "y")
  expect window.type_at(roomy, "y").contains("08:24")
  walk = window.game.hike
  expect walk.kit.here == walk.moor.start and walk.kit.laid_out().size == 12
}

test "a small window shows as much of the question as fits, even over the help" {
  var window = on_moor(7)
  _ = window.type_at(roomy, "?")
  expect window.type_at((13, 2), "q").lines() == ["Make the wind", "Press q again"]
  _ = window.type_at(tiny, "z")
  expect window.type_at(roomy).contains("IT FIT THIS MORNING")
}

test "once the walk is over, one q quits in a small window, and g and n do nothing" {
  var window = on_moor(7)
  before = window.type_at(roomy, "z".repeat(120) + each("", "?"))
  _ = window.type_at(tiny, "gn")
  expect window.type_at(roomy) == before
  _ = window.type_at(tiny, "q")
  expect window.session.has_quit()
}

const shift_right = "\x1b[1;2C"

fn any_keys() -> List<Text> {
  var keys: List<Text> = [right, right, left, down, up, enter, tab, ctrl_a, shift_right]
  for letter in "tbcslupphfrxdezyygn ?qqq+vv".chars { keys.push("{letter}") }
  keys
}

fn is_same_screen(one: app.Screen, other: app.Screen) -> Bool {
  match (one, other) {
    (:moor, :moor) | (:gear, :gear) => true
    (:aiming(a), :aiming(b)) => a == b
    (:preview(a), :preview(b)) => a.plan == b.plan and a.is_from_gear == b.is_from_gear
    else => false
  }
}

test "whatever is pressed, nothing happens unseen, and q quits just when the screen has asked" {
  var rng = random.new(each(0..30)), window = on_moor(7), size = roomy
  (keys, sizes) = (any_keys(), [roomy, roomy, (120, 40), tiny, (79, 60), (200, 23)])
  for _ in 0..300 {
    if rng.chance(0.3) { size = sizes[rng.below(sizes.size)] }
    screen = window.type_at(size)
    (before, key) = (copy window.game, keys[rng.below(keys.size)])
    is_over = before.hike.ending is not none
    after = window.type_at(size, key)
    if not is_over {
      expect window.game.has_quit == (key == "q" and screen.contains(question))
    }

    if screen.contains("Make the window") {
      now = window.game
      expect now.hike.time == before.hike.time and now.hike.kit.here == before.hike.kit.here
      expect now.hike.kit.items == before.hike.kit.items and now.seed == before.seed
      expect is_same_screen(now.screen, before.screen) and now.selected == before.selected
      expect now.wanted == before.wanted
      expect now.shows_help == before.shows_help and now.has_just_acted == before.has_just_acted
      expect now.notice is not some(:confirm_leaving(_))
      if is_over { expect now.has_quit == (key == "q") }
      if not now.has_quit { expect after.contains(question) == (key == "q") }
    }

    // Carry on as if she hadn't quit.
    if window.game.has_quit {
      window = Window(App { ..window.game, has_quit: false }, size)
    }
  }
}

test "a question from a small window is still showing when it grows, and a q then quits" {
  var window = on_moor(7)
  _ = window.type_at(roomy, each("", "?", "tp"))
  _ = window.type_at(tiny, "q")
  expect window.type_at(roomy).contains(question)
  _ = window.type_at(roomy, "q")
  expect window.session.has_quit()
}

test "the question has a row to itself over the help" {
  var window = on_moor(7)
  _ = window.type_at(roomy, "?")
  _ = window.type_at(tiny, "q")
  expect window.type_at(roomy).lines().any(line => line.trim() == question)
}

test "a window with no room at all, or that's small from the start, still only heeds q" {
  size = each((0, 0), (1, 1), tiny)
  var window = on_moor(7, size: size)
  _ = window.type_at(size, "zqzq")
  expect window.game.hike.time == weather.setting_out and not window.session.has_quit()
  _ = window.type_at(size, "q")
  expect window.session.has_quit()
}

test "Ctrl-A leaves the question showing, except in a small window" {
  var window = on_moor(7), small = on_moor(7, size: tiny)
  expect window.type_in("q{ctrl_a}").contains(question)
  _ = window.type_in("q")
  expect window.session.has_quit()

  expect not small.type_in("q{ctrl_a}").contains(question)
  expect small.type_in("q").contains(question) and not small.session.has_quit()
}
