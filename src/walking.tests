// How long a step takes, what the ground does to her, and getting lost.

import ./kit { flat }

test "a step takes as long as its ground says" {
  var hike = hike_over([:path, :heather])
  hike.walk(:east)
  hike.walk(:east)
  expect hike.kit.here.x == 2 and hike.elapsed() == 14 + 22
}

test "a wall, a tarn and the moor's edge are refused, and cost nothing" {
  var hike = hike_over([each(Terrain.wall, Terrain.tarn)])
  expect hike.walk(each(Direction.east, Direction.west)) fails :no_way
  expect hike.kit.here == hike.moor.start and hike.elapsed() == 0
}

test "a limp and the dark each add half to a step" {
  var hike = hike_over([:path])
  next = hike.kit.here.toward(:east)
  hike.body.is_limping = true
  expect hike.minutes_to(next) == 21
  hike.time = weather.dusk
  expect hike.minutes_to(next) == 28
}

test "weariness adds half to a step, and each dangling thing a minute" {
  var hike = hike_on(:path, :cloud, [(:lamp, 0), (:map, 1)])
  next = hike.kit.here.toward(:east)
  for kind in [Kind.lamp, Kind.map] { hike.hang(kind) }
  hike.body.energy = 20 * body.percent
  expect hike.minutes_to(next) == 14 + 2
  hike.body.energy -= 1
  expect hike.minutes_to(next) == 21 + 2
}

test "a bog or a river wets her feet, and a bridge doesn't" {
  terrain = each(Terrain.bog, Terrain.river, Terrain.bridge)
  var hike = hike_over([terrain])
  hike.walk(:east)
  expect hike.body.has_wet_feet() == (terrain != :bridge)
}

test "she sees further as she walks, and hardly at all in mist" {
  var hike = hike_over([:path], :clear)
  far = Square { ..hike.moor.start, x: 7 }
  expect not hike.seen.has(far)
  hike.walk(:east)
  expect hike.seen.has(far)
  expect not hike_over([], :mist).can_see(Square { ..far, x: 2 })
}

test "what she walks away from stays there, in the weather, until she comes back" {
  var hike = hike_over([:path, :path], :drizzle)
  hike.start_with([(:map, 0)])
  hike.walk(:east)
  spot = hike.kit.here
  hike.reach(:map)
  hike.walk(:east)
  expect hike.reach(:map) fails :left_behind
  expect hike.hang(:map) fails :left_behind
  expect hike.pack(:map, flat(0)) fails :not_laid_out
  expect hike.kit.item(:map).place == :lying(spot)
  hike.walk(:west)
  hike.pack(:map, flat(0))
  expect hike.kit.item(:map).wetness() == :damp
}

// In how many of 300 tries she turns an ankle as she arrives.
fn ankles_turned(terrain: Terrain, sky: Sky, time: Int = weather.setting_out) -> Int {
  var hike = hike_on(terrain, sky, []), turned = 0
  hike.time = time
  for _ in 0..300 {
    hike.body.is_limping = false
    hike.arrive()
    if hike.body.is_limping { turned += 1 }
  }

  turned
}

test "she turns an ankle off the path, most often in the dark, in a river or on wet high ground" {
  expect ankles_turned(:path, :rain, weather.dusk) == 0
  expect ankles_turned(:heather, :rain) < 10 and ankles_turned(:tops, :clear) < 10
  expect ankles_turned(:river, :clear) > 20 and ankles_turned(:tops, :rain) > 20
  expect ankles_turned(:heather, :clear, weather.dusk) > 40
}

test "she's only lost on open ground, in mist or unlit dark" {
  terrain = each(Terrain.all.filter(terrain => terrain.minutes is not none))
  (sky, time) = (each(Sky.all), each(weather.setting_out, weather.dusk))
  var hike = hike_on(terrain, sky, [(:lamp, 0)])
  hike.time = time
  is_open = terrain is :heather | :bog | :tops
  expect hike.is_lost() == (is_open and (sky == :mist or time == weather.dusk))
  hike.use(:lamp)
  expect hike.is_lost() == (is_open and sky == :mist)
}

test "in mist she strays on open ground, unless she has read the map" {
  has_read = each(true, false)
  var strays = 0
  for seed in 0..20 {
    var hike = hike_over([:heather, :heather], :mist, u32(seed))
    if has_read { hike.use(:map) }
    for _ in 0..2 { hike.walk(:east) }
    if hike.kit.here.x != 2 { strays += 1 }
  }

  expect (strays == 0) == has_read
}
