import ./moor { Terrain }

// A walk under an unchanging sky, which starts with these squares to the east.
fn hike_over(ahead: [Terrain], sky: Sky = :cloud, seed: u32 = 1) -> Hike {
  var hike = Hike.new(seed)
  hike.weather = weather.constant(sky)
  for index, terrain in ahead {
    hike.moor.set(Square { ..hike.moor.start, x: index + 1 }, terrain)
  }

  hike
}

fn Hike.elapsed(self) -> Int { @time - weather.setting_out }

test "a step takes as long as its ground says" {
  var hike = hike_over([:path, :heather])
  hike.walk(:east)
  hike.walk(:east)
  expect hike.kit.here.x == 2 and hike.elapsed() == 14 + 22
}

test "a wall, a tarn and the moor's edge are refused, and cost nothing" {
  var hike = hike_over([each(Terrain.wall, Terrain.tarn)])
  expect hike.walk(each(Direction.east, Direction.west)) fails :no_way
  expect hike.kit.here == hike.moor.start and hike.elapsed() == 0
}

test "a limp and the dark each add half to a step" {
  var hike = hike_over([:path])
  next = hike.kit.here.toward(:east)
  hike.body.is_limping = true
  expect hike.minutes_to(next) == 21
  hike.time = weather.dusk
  expect hike.minutes_to(next) == 28
}

test "a bog or a river wets her feet, and a bridge doesn't" {
  terrain = each(Terrain.bog, Terrain.river, Terrain.bridge)
  var hike = hike_over([terrain])
  hike.walk(:east)
  expect hike.body.has_wet_feet() == (terrain != :bridge)
}

test "she sees further as she walks, and hardly at all in mist" {
  var hike = hike_over([:path], :clear)
  far = Square { ..hike.moor.start, x: 7 }
  expect not hike.seen.has(far)
  hike.walk(:east)
  expect hike.seen.has(far)
  expect not hike_over([], :mist).can_see(Square { ..far, x: 2 })
}

test "the walk ends at the far station, and she has to be there by 18:00 on day 3" {
  var hike = hike_over([])
  hike.kit.carry_to(hike.moor.finish.toward(:west))
  minutes_left = each(14, 13)
  hike.time = weather.last_train - minutes_left
  hike.walk(:east)
  expect hike.ending == if minutes_left == 14 { Ending.caught_train } else { Ending.missed_train }
  expect hike.walk(:west) fails :over
}

test "she's rescued when her warmth runs out, and the pack has stayed dry" {
  var hike = hike_over([], :rain)
  hike.spend(weather.day, :busy)
  expect hike.ending == :rescued and hike.elapsed() < 8 * weather.hour
  expect hike.kit.items.all(item => item.water == 0)
}
