// Plays whole walks, to check that the game can be won and that the pack matters.
import ./app { App }
import ./body { percent }
import ./gear { Kind }
import ./hike { Ending, Hike }
import ./routes { Routes }
import ./weather
import ./window { Window }

// A player who's refused just carries on.
fn try_to_use(edit walk: Hike, kind: Kind) {
  walk.use(kind) catch _ {}
}

fn set_worn(edit walk: Hike, kind: Kind, is_worn: Bool) {
  if walk.is_wearing(kind) != is_worn { try_to_use(edit walk, kind) }
}

// Reacts to each trouble as it comes, but never plans a route, a drying stop or a packing order.
fn look_after(edit walk: Hike, camps: Bool) {
  if camps and walk.is_dark() and walk.time < 2 * weather.day + weather.dawn {
    try_to_use(edit walk, :tent)
    if walk.is_tent_up or walk.moor.at(walk.kit.here) is :bothy {
      set_worn(edit walk, :coat, false)
      try_to_use(edit walk, :towel)
      try_to_use(edit walk, :bag)
    }
  }

  is_rain_near = walk.sky().is_falling() or walk.weather.forecast(walk.time, 1).is_falling()
  if is_rain_near or walk.sky() is :clear { set_worn(edit walk, :coat, is_rain_near) }
  if walk.body.warmth < 60 * percent { set_worn(edit walk, :jumper, true) }
  if walk.body.is_sweating(walk.conditions(:walking)) { set_worn(edit walk, :jumper, false) }
  set_worn(edit walk, :lamp, walk.is_dark())
  if walk.body.warmth < 35 * percent { try_to_use(edit walk, :stove) }
  if walk.body.energy < 35 * percent { try_to_use(edit walk, :food) }
  if walk.body.is_limping { try_to_use(edit walk, :aid) }
  if walk.is_lost() and walk.kit.item(:map).wetness() is not :soaked { try_to_use(edit walk, :map) }
  walk.repack(:neat) catch _ {}
}

type Habit = never_unpacks | never_sleeps | sensible

fn play(seed: Int, habit: Habit) -> Hike {
  var walk = Hike.new(u32(seed)), ways = Routes {}
  while walk.ending is none {
    if habit is not :never_unpacks { look_after(edit walk, habit is :sensible) }
    if walk.ending is not none { break }
    if ways.best_step(walk, walk.moor.finish) is some(step) { walk.walk(step) } else { walk.wait() }
  }

  walk
}

fn trains_caught(habit: Habit) -> Int {
  List.filled_by(40, seed => play(seed, habit)).count(walk => walk.ending == :caught_train)
}

test "nobody gets across without opening the pack" { expect trains_caught(:never_unpacks) == 0 }

test "walking through both nights usually fails" { expect trains_caught(:never_sleeps) < 20 }

test "a walker who looks after herself usually catches the train" {
  expect trains_caught(:sensible) >= 30
}

test "on nearly every walk, there comes a time when it no longer fits" {
  walks = List.filled_by(20, seed => play(seed, :sensible))
  expect walks.count(walk => walk.journal.any(note => note.text.contains("Left dangling"))) >= 18
}

test "the last screen of a good walk adds up her score" {
  var window = Window(App { seed: 1, hike: play(1, :sensible) })
  screen = window.screen()
  expect ["the train comes in", "things brought home", "Score on moor 1"].all(
    line => screen.contains(line)
  )
}
