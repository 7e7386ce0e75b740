// What happens to things that dangle outside the pack.

import ./moor_view

test "a dangling thing snags in woods and on stiles, and nowhere else" {
  terrain = each(Terrain.wood, Terrain.stile, Terrain.gate, Terrain.path)
  var delays = 0, falls = 0
  for seed in 0..60 {
    var hike = hike_over([terrain, :path], :cloud, u32(seed))
    hike.start_with([(:lamp, 0), (:tent, 1)])
    hike.hang(:lamp)
    hike.walk(:east)
    (started, expected) = (hike.time, hike.minutes_to(hike.kit.here.toward(:east)))
    hike.walk(:east)
    if hike.time - started != expected { delays += 1 }
    if hike.kit.item(:lamp).place is not :dangling { falls += 1 }
    expect hike.kit.item(:tent).place is :packed(_, _)
  }

  expect if terrain is :wood | :stile { delays > 0 and falls > 0 } else { delays + falls == 0 }
}

// Crosses a stile back and forth until the lamp is pulled off.
fn hike_with_lost_lamp() -> Hike {
  var hike = hike_over([:stile, :path], :clear)
  hike.start_with([(:lamp, 0)])
  hike.hang(:lamp)
  while hike.kit.item(:lamp).place is :dangling {
    hike.walk(if hike.kit.here.x < 2 { :east } else { :west })
  }

  hike
}

test "a thing that's pulled off lies where it caught, and she misses it an hour later" {
  var hike = hike_with_lost_lamp()
  stile = hike.moor.start.toward(:east)
  expect hike.kit.item(:lamp).place == :lying(stile) and hike.is_unmissed(:lamp)
  for _ in 0..2 { hike.wait() }
  expect not hike.is_unmissed(:lamp) and hike.kit.item(:lamp).place == :lying(stile)
  expect hike.journal.any(note => note.text.contains("lost the lamp"))
}

test "she finds a thing that she hadn't missed if she steps back onto it" {
  var hike = hike_with_lost_lamp()
  hike.walk(:west)
  expect hike.kit.is_laid_out(:lamp) and not hike.is_unmissed(:lamp)
}

test "wading splashes what dangles, and a bridge doesn't" {
  terrain = each(Terrain.river, Terrain.bridge)
  var hike = hike_over([terrain])
  hike.start_with([(:map, 0)])
  hike.hang(:map)
  hike.walk(:east)
  expect (hike.kit.item(:map).wetness() == :damp) == (terrain == :river)
}

test "the map marks a thing that's pulled off only once she misses it, on the hour" {
  var hike = hike_with_lost_lamp()
  hike.spend(60 - 15 - 1, :resting)
  marks = moor_view.draw(hike, 40).text().count("!!")
  expect hike.is_unmissed(:lamp)
  hike.spend(1, :resting)
  expect moor_view.draw(hike, 40).text().count("!!") == marks + 1
}
