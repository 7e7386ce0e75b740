// Types into the whole game: first chosen cases and edges, and then random walks.
import random
import ./app { App }
import ./gear { Kind }
import ./hike { hike_over, pass_time, set_time }
import ./routes { Routes }
import ./weather
import ./window { Window, down, enter, escape, left, on_moor, right, roomy, tab, tiny, up }

fn Window.where_is(self, kind: Kind) -> Text { gear_view.whereabouts(@game.hike, kind) }

fn Window.dangling(self) -> List<Kind> { @game.hike.kit.kinds_at(:dangling) }

fn Window.last_note(self) -> hike.Note { @game.hike.journal.last() else panic("it has a note") }

test "a plan leaves the food on top after a meal, where r buries it" {
  var window = on_moor(1), repacked = on_moor(1)
  screen = window.type_in("f+fv")
  expect ["08:24", "take 23 minutes", "Nothing would dangle.", "1 food           on top"].all(
    text => screen.contains(text)
  )
  _ = window.type_in(enter)
  expect window.clock() == "08:47" and window.where_is(:food) == "on top"
  expect window.game.wanted == [:food] and window.last_note().text == "It all goes in."
  expect window.game.screen is :moor
  _ = repacked.type_in("f+fr")
  expect repacked.where_is(:food) == "under 6"
}

test "if only one wanted thing can be on top, it's the first" {
  (keys, first, second) = each(("j+k+", Kind.jumper, Kind.socks), ("k+j+", Kind.socks, Kind.jumper))
  var window = on_moor(1)
  _ = window.type_in("{keys}ccv{enter}")
  expect window.clock() == "08:19" and window.dangling() == []
  expect window.where_is(first) == "on top" and window.where_is(second).starts_with("under")
}

test "a full plan brings up what a quick one can't" {
  var window = on_moor(7)
  before = window.type_in("c+f+")
  expect window.type_in("v").contains("Nothing to do.")
  expect window.type_in("e").contains("take 70 minutes")
  expect window.type_in(escape) == before and window.game.screen is :gear
  _ = window.type_in("ve{enter}")
  expect window.clock() == "09:10" and window.game.hike.kit.layout().size == 12
  expect window.where_is(:coat) == "on top" and window.where_is(:food) == "on top"
}

test "a hasty plan names what dangles, beforehand and afterward" {
  var window = on_moor(7)
  expect window.type_in("c+vef").contains("Would dangle: towel, spare socks, map.")
  expect window.type_in(enter).contains("Left dangling: towel, spare socks, map.")
  expect window.clock() == "08:36" and window.dangling() == [:towel, :socks, :map]
  expect window.where_is(:coat) == "on top" and window.last_note().news is :bad
}

test "a quick plan takes in what dangles, if it fits with that fold" {
  var window = on_moor(7)
  expect window.type_in("tuxvf").contains("Nothing to do.") and window.clock() == "08:03"
  expect window.type_in("f").contains("take 12 minutes")
  _ = window.type_in(enter)
  expect window.clock() == "08:15" and window.dangling() == []
}

test "a full plan makes room for what dangles, and leaves on what she's wearing" {
  var window = on_moor(193)
  expect window.type_in("ccxv").contains("Nothing to do.") and window.clock() == "08:30"
  expect window.dangling() == [:socks, :map, :lamp]
  _ = window.type_in("e{enter}")
  expect window.clock() == "09:33" and window.dangling() == [] and window.where_is(:coat) == "worn"
}

// On moor 7959, this leaves the sleeping bag dangling, one step from the station.
const hang_the_bag = "ccjjr{right}bh "

test "a quick plan doesn't lay a thing in the river just to hang it again" {
  var window = on_moor(7959)
  _ = window.type_in(hang_the_bag + right.repeat(7))

  // Another key gives back any rows that the bad news has borrowed.
  before = window.type_in("y")
  expect window.clock() == "11:32" and window.dangling() == [:bag]
  expect window.type_in("v").contains("Nothing to do.")
  expect window.type_in(enter) == before and window.game.hike.kit.item(:bag).water / 10 == 50
  expect window.type_in("ve").contains("take 50 minutes")
}

test "a quick plan still takes that thing in, while it's dry" {
  var window = on_moor(7959)
  screen = window.type_in(hang_the_bag + "v")
  expect screen.contains("take 10 minutes") and screen.contains("Nothing would dangle.")
  _ = window.type_in(enter)
  expect window.clock() == "09:05" and window.dangling() == []
}

test "hanging it again is nothing to do, unless the plan is full or the walk would end first" {
  var walk = hike_over([], :rain, 7)
  walk.hang(:tent)
  pass_time(edit walk, 2, :busy)
  (spare, keys, is_idle) = each((3, "v", true), (2, "v", false), (200, "ve", false))
  set_time(edit walk, weather.last_train - spare)
  var game = App { seed: 7, hike: walk }
  app.press_each(edit game, keys)
  game.press(:enter)
  expect (game.hike.time == walk.time) == is_idle and game.screen is :moor
}

fn columns_of(row: Str, from: Int, to: Int) -> Text {
  row.pad_end(80).char_list()[from..to].map(each => "{each}").join("")
}

// The part of the screen that has the pack and its straps.
fn pack_on(screen: Str) -> List<Text> { screen.lines()[2..18].map(row => columns_of(row, 45, 80)) }

test "the preview already shows what the rain will do" {
  var window = on_moor(7)
  screen = window.type_in("z".repeat(8) + "ve")
  expect window.clock() == "12:00" and window.game.hike.sky().is_falling()
  expect screen.contains("Would dangle:")
  _ = window.type_in(enter)

  // Another key gives back any rows that the bad news has borrowed.
  expect pack_on(window.type_in("y")) == pack_on(screen) and window.dangling() != []
  expect screen.contains("take {window.game.hike.time - 12 * weather.hour} minutes")
}

test "a plan that the walk wouldn't outlast shows no outcome, and can still be started" {
  var window = on_moor(7)
  screen = window.type_in("f+" + "z".repeat(18) + "ve")
  expect screen.contains("The walk would end first.")
  expect not ["minutes", "dangle", "1 food", "┗━"].any(text => screen.contains(text))
  expect window.type_in(enter).contains("mountain rescue") and window.clock() == "17:08"
}

test "Escape, Space, v and q go back, and so does Enter if there's nothing to do" {
  var window = on_moor(7)
  before = window.type_in(each("", "c"))
  _ = window.type_in("v" + each("", "e", "ef"))
  expect window.type_in(each(escape, " ", "v", "q")) == before
  expect window.type_in("v").contains("Quick plan") and window.screen().contains("are neat.")
  expect window.type_in(enter) == before
}

test "other keys do nothing in the preview, and v does nothing while she packs by hand" {
  var window = on_moor(7)
  screen = window.type_in("cuv")
  expect window.type_in("tbjcokmswlarxdzuph+yng{tab}{up}{down}{right}{left}") == screen
  aiming = window.type_in("vp")
  expect window.type_in("v") == aiming
}

test "the help and a small window both leave the preview as it was" {
  var window = on_moor(7)
  screen = window.type_in("vef")
  expect window.type_in("?").contains("preview a plan") and window.type_in(enter) == screen
  expect window.type_at(tiny, "e{enter}q").contains("Press q again")
  expect window.type_at(roomy).contains("Press q again") and window.type_in("z") == screen
}

test "the preview says when she's too numb for neat folds" {
  var window = on_moor(7)
  expect window.type_in("z".repeat(18) + "v").contains("neat, but hasty while she's numb.")
}

// Enter has to bring about all that the screen says.
fn Window.expect_plan_as_shown(edit self, screen: Str) {
  start = @game.hike.time
  _ = @type_in(enter)
  walk = @game.hike
  expect screen.contains("The walk would end first.") == (walk.ending is not none)
  if walk.ending is not none { return }
  minutes = (walk.time - start).with_noun("minute", "minutes")
  expect screen.contains(if walk.time == start { "Nothing to do." } else { "take {minutes}." })
  expect pack_on(@type_in("y")) == pack_on(screen) and walk.kit.laid_out() == []

  panel =
    screen.lines()[2..18].map(row => columns_of(row, 0, 45)).join(" ").words().list().join(" ")
  titles = @dangling().map(kind => kind.title).join(", ")
  expect panel.ends_with(if titles == "" { "Nothing would dangle." } else { "dangle: {titles}." })
  for index, kind in @game.wanted {
    expect panel.contains("{index + 1} {kind.title} {@where_is(kind)} ")
  }
}

// The twin does the same things, but never wants anything and only looks at plans that it follows.
test "on whole walks, the preview is what she gets, and looking changes nothing, even her luck" {
  set_time_limit(120s)
  var previews = List<Text>()
  for seed in 0..12 {
    var window = on_moor(u32(seed)), twin = hike.Hike.new(u32(seed)), rng = random.new(seed)
    var ways = Routes {}
    while twin.ending is none {
      (used, wanted) = (Kind.all[rng.below(12)], Kind.all[rng.below(12)])

      // Space goes back from the gear list to the map.
      app.press_each(
        edit window.game,
        "{app.letter_of(wanted)}+ vef" + ["v", "q", " "][rng.below(3)],
      )
      app.press_each(edit window.game, "{app.letter_of(used)}".repeat(2))
      if window.game.screen is :gear { window.game.press(:escape) }
      twin.use(used) catch _ {}
      if twin.ending is not none { break }

      screen = window.type_in("v" + ["", "", "f", "e", "ef"][rng.below(5)])
      :preview(preview) = window.game.screen else panic("v opens it")
      previews.push(screen)
      if not screen.contains("Nothing to do.") { twin.follow(preview.plan) }
      window.expect_plan_as_shown(screen)
      for _ in 0..4 {
        if twin.ending is not none { break }
        if ways.best_step(twin, twin.moor.finish) is some(direction) {
          twin.walk(direction)
          window.game.hike.walk(direction)
        } else {
          twin.wait()
          window.game.hike.wait()
        }
      }

      walk = window.game.hike
      expect walk.time == twin.time and walk.kit.items == twin.kit.items
      expect walk.journal == twin.journal and walk.body == twin.body
    }
  }

  // Each kind of preview has come up.
  for text in ["Would dangle", "Nothing would", "Nothing to do", "would end", "numb.", "under"] {
    expect previews.any(screen => screen.contains(text))
  }
}
