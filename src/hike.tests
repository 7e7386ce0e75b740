// Helpers that set up a walk, and what the passing minutes do to it. Each action's tests are beside
// its part, such as walking.tests.
import ./kit { flat }

// A walk under an unchanging sky, which starts with these squares to the east.
pub fn hike_over(ahead: [Terrain], sky: Sky = :cloud, seed: u32 = 1) -> Hike {
  var hike = Hike.new(seed)
  hike.weather = weather.constant(sky)
  for index, terrain in ahead {
    hike.moor.set(Square { ..hike.moor.start, x: index + 1 }, terrain)
  }

  hike
}

// She stands on this ground, with only these in her pack.
pub fn hike_on(terrain: Terrain, sky: Sky, layers: [(Kind, Int)], seed: u32 = 1) -> Hike {
  var hike = hike_over([:path], sky, seed)
  hike.moor.set(hike.moor.start, terrain)
  hike.start_with(layers)
  hike
}

// Packs just these, bottom first, in no time. The rest are left far away.
fn Hike.start_with(edit self, layers: [(Kind, Int)]) {
  @kit = Kit.new(@moor.start)
  for (kind, column) in layers { expect @kit.pack(kind, flat(column)) }
  @last_layout = @kit.layout()
  start = @kit.here
  for kind in @kit.kinds_at(:lying(start)) {
    @kit.hang(kind)
    @kit.carry_to(@moor.finish)
    expect @kit.lay_out(kind)
    @kit.carry_to(start)
  }
}

fn Hike.elapsed(self) -> Int { @time - weather.setting_out }

// Only this module can change a walk's fields, so other modules' tests set a scene with these.
pub fn set_time(edit hike: Hike, time: Int) { hike.time = time }

pub fn set_weather(edit hike: Hike, take skies: Weather) { hike.weather = skies }

pub fn set_body(edit hike: Hike, walker: Body) { hike.body = walker }

pub fn set_ground(edit hike: Hike, square: Square, terrain: Terrain) {
  hike.moor.set(square, terrain)
}

pub fn move_to(edit hike: Hike, square: Square) { hike.kit.carry_to(square) }

pub fn pass_time(edit hike: Hike, minutes: Int, activity: Activity) {
  hike.spend(minutes, activity)
}

// The next number that her luck would draw.
pub fn next_roll(take hike: Hike) -> Int { hike.rng.below(1_000_000) }

test "the walk ends at the far station, and she has to be there by 18:00 on day 3" {
  var hike = hike_over([])
  hike.kit.carry_to(hike.moor.finish.toward(:west))
  minutes_left = each(14, 13)
  hike.time = weather.last_train - minutes_left
  hike.walk(:east)
  expect hike.ending == if minutes_left == 14 { Ending.caught_train } else { Ending.missed_train }
  expect hike.walk(:west) fails :over
}

test "she's rescued when her warmth runs out, and the pack has stayed dry" {
  var hike = hike_over([], :rain)
  hike.spend(weather.day, :busy)
  expect hike.ending == :rescued and hike.elapsed() < 8 * weather.hour
  expect hike.kit.items.all(item => item.water == 0)
}

test "a stop in the sun or at a bothy dries what's laid out, and one in the rain doesn't" {
  (terrain, sky) = (each(Terrain.heather, Terrain.bothy), each(Sky.clear, Sky.rain))
  var hike = hike_over([terrain], sky)
  hike.start_with([(:bag, 0)])
  expect hike.lay_out_wet_things() fails :nothing_wet
  hike.hang(:bag)
  hike.kit.wet(:bag, 800)
  hike.walk(:east)
  hike.lay_out_wet_things()
  for _ in 0..2 { hike.wait() }
  expect (hike.kit.item(:bag).wetness() == :dry) == (terrain == :bothy or sky == :clear)
}

test "what ten minutes on the ground do to a thing depends on the ground and the sky" {
  (terrain, sky, time, change) = each(
    (Terrain.heather, Sky.clear, weather.setting_out, -90),
    (Terrain.tops, Sky.clear, weather.setting_out, -180),
    (Terrain.heather, Sky.cloud, weather.setting_out, -20),
    (Terrain.heather, Sky.rain, weather.setting_out, 300),
    (Terrain.wood, Sky.rain, weather.setting_out, 100),
    (Terrain.bothy, Sky.rain, weather.dusk, -140),
    (Terrain.heather, Sky.clear, weather.dusk, 10),
    (Terrain.river, Sky.clear, weather.setting_out, 500),
  )
  var hike = hike_on(terrain, sky, [(:map, 0), (:stove, 2)])
  expect hike.kit.lay_out(:map) and hike.kit.lay_out(:stove)
  hike.kit.wet(:map, 500)
  hike.time = time
  hike.spend(10, :resting)
  expect hike.kit.item(:map).water == 500 + change and hike.kit.item(:stove).water == 0
}

test "rain wets what dangles or is worn, except for a jumper under a coat" {
  has_coat = each(true, false)
  var hike = hike_on(:path, :cloud, [(:jumper, 0), (:coat, 3), (:map, 0)])
  hike.hang(:map)
  hike.use(:jumper)
  if has_coat { hike.use(:coat) }
  hike.weather = weather.constant(:rain)
  hike.spend(10, :resting)
  expect hike.kit.item(:map).water == 300
  expect hike.kit.item(:jumper).water == if has_coat { 0 } else { 300 }
}
