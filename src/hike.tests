import extra/tui { Frame }
import ./app
import ./gear_view
import ./kit { flat }
import ./moor_view
import ./routes { Routes }
import ./score
import ./status_view

// A walk under an unchanging sky, which starts with these squares to the east.
fn hike_over(ahead: [Terrain], sky: Sky = :cloud, seed: u32 = 1) -> Hike {
  var hike = Hike.new(seed)
  hike.weather = weather.constant(sky)
  for index, terrain in ahead {
    hike.moor.set(Square { ..hike.moor.start, x: index + 1 }, terrain)
  }

  hike
}

// She stands on this ground, with only these in her pack.
pub fn hike_on(terrain: Terrain, sky: Sky, layers: [(Kind, Int)], seed: u32 = 1) -> Hike {
  var hike = hike_over([:path], sky, seed)
  hike.moor.set(hike.moor.start, terrain)
  hike.start_with(layers)
  hike
}

// Packs just these, bottom first, in no time. The rest are left far away.
fn Hike.start_with(edit self, layers: [(Kind, Int)]) {
  @kit = Kit.new(@moor.start)
  for (kind, column) in layers { expect @kit.pack(kind, flat(column)) }
  @last_layout = @kit.layout()
  start = @kit.here
  for kind in @kit.kinds_at(:lying(start)) {
    @kit.hang(kind)
    @kit.carry_to(@moor.finish)
    expect @kit.lay_out(kind)
    @kit.carry_to(start)
  }
}

fn Hike.elapsed(self) -> Int { @time - weather.setting_out }

test "the walk ends at the far station, and she has to be there by 18:00 on day 3" {
  var hike = hike_over([])
  hike.kit.carry_to(hike.moor.finish.toward(:west))
  minutes_left = each(14, 13)
  hike.time = weather.last_train - minutes_left
  hike.walk(:east)
  expect hike.ending == if minutes_left == 14 { Ending.caught_train } else { Ending.missed_train }
  expect hike.walk(:west) fails :over
}

test "she's rescued when her warmth runs out, and the pack has stayed dry" {
  var hike = hike_over([], :rain)
  hike.spend(weather.day, :busy)
  expect hike.ending == :rescued and hike.elapsed() < 8 * weather.hour
  expect hike.kit.items.all(item => item.water == 0)
}

test "a stop in the sun or at a bothy dries what's laid out, and one in the rain doesn't" {
  (terrain, sky) = (each(Terrain.heather, Terrain.bothy), each(Sky.clear, Sky.rain))
  var hike = hike_over([terrain], sky)
  hike.start_with([(:bag, 0)])
  expect hike.lay_out_wet_things() fails :nothing_wet
  hike.hang(:bag)
  hike.kit.wet(:bag, 800)
  hike.walk(:east)
  hike.lay_out_wet_things()
  for _ in 0..2 { hike.wait() }
  expect (hike.kit.item(:bag).wetness() == :dry) == (terrain == :bothy or sky == :clear)
}

fn Hike.points(self) -> List<Int> { score.awards(self).map(award => award.points) }

// Seed 1 has the lamp on top.
fn one_step_from_the_train() -> Hike {
  var hike = hike_over([])
  hike.kit.carry_to(hike.moor.finish.toward(:west))
  hike.moor.set(hike.kit.here, :path)
  hike.time = weather.last_train - 2 * weather.hour
  hike
}

test "the score counts the train, the time to spare, the gear and whether it still fits" {
  var tidy = one_step_from_the_train(), untidy = copy tidy, careless = copy tidy
  expect tidy.points().is_empty()
  tidy.walk(:east)
  expect tidy.points() == [200, 21, 600, 300]
  untidy.hang(:lamp)
  untidy.walk(:east)
  expect untidy.points() == [200, 20, 600]
  careless.reach(:lamp)
  careless.walk(:east)
  expect careless.points() == [200, 20, 550]
}

test "what ten minutes on the ground do to a thing depends on the ground and the sky" {
  (terrain, sky, time, change) = each(
    (Terrain.heather, Sky.clear, weather.setting_out, -90),
    (Terrain.tops, Sky.clear, weather.setting_out, -180),
    (Terrain.heather, Sky.cloud, weather.setting_out, -20),
    (Terrain.heather, Sky.rain, weather.setting_out, 300),
    (Terrain.wood, Sky.rain, weather.setting_out, 100),
    (Terrain.bothy, Sky.rain, weather.dusk, -140),
    (Terrain.heather, Sky.clear, weather.dusk, 10),
    (Terrain.river, Sky.clear, weather.setting_out, 500),
  )
  var hike = hike_on(terrain, sky, [(:map, 0), (:stove, 2)])
  expect hike.kit.lay_out(:map) and hike.kit.lay_out(:stove)
  hike.kit.wet(:map, 500)
  hike.time = time
  hike.spend(10, :resting)
  expect hike.kit.item(:map).water == 500 + change and hike.kit.item(:stove).water == 0
}

test "rain wets what dangles or is worn, except for a jumper under a coat" {
  has_coat = each(true, false)
  var hike = hike_on(:path, :cloud, [(:jumper, 0), (:coat, 3), (:map, 0)])
  hike.hang(:map)
  hike.use(:jumper)
  if has_coat { hike.use(:coat) }
  hike.weather = weather.constant(:rain)
  hike.spend(10, :resting)
  expect hike.kit.item(:map).water == 300
  expect hike.kit.item(:jumper).water == if has_coat { 0 } else { 300 }
}

fn Hike.gear_list(self, selected: Kind) -> Text {
  var frame = Frame.new((80, 24))
  gear_view.draw(edit frame, 0, self, selected, [])
  frame.text()
}

test "the gear list doesn't offer sleep until dawn if it'll be dawn before the bag is out" {
  var hike = hike_over([], :clear)
  hike.time = weather.day + weather.dawn - 5
  expect not hike.gear_list(:bag).contains("Sleep until dawn")
}

test "she sleeps for as long as the gear list says, whenever she turns in" {
  var hike = hike_over([], :clear, u32(each(0..3)))
  hike.moor.set(hike.moor.start, :bothy)
  hike.time = each(18 * 60, 20 * 60, 30 * 60) + each(-25..=1)
  (promise, in_bed) = (hike.gear_list(:bag), hike.time + hike.minutes_to_reach(:bag))
  hike.use(:bag)
  if promise.contains("Sleep until dawn") {
    expect weather.clock(hike.time) == "Day 2 06:00"
  } else {
    expect promise.contains("Nap two hours") and hike.time == in_bed + 2 * 60
  }
}

test "reaching a thing takes as long as the gear list says" (seed: u32, kind: Kind) {
  var hike = hike_over([], :rain, seed)
  promise = hike.gear_list(kind)
  hike.reach(kind)
  expect promise.contains("to lay out first: {hike.elapsed()} min.")
}

// What the screen says is left, with her this far west and south of the far station.
fn distance_shown(west: Int, south: Int) -> Text {
  var hike = hike_over([]), frame = Frame.new((80, 2))
  hike.kit.carry_to(Square { x: hike.moor.finish.x - west, y: hike.moor.finish.y + south })
  status_view.draw_forecast(edit frame, hike)
  frame.text().lines()[1].first_bytes(17).trim()
}

test "there are still squares left if she reaches the east edge away from the station" {
  expect distance_shown(0, -1) == "1 square left"
}

fn squares_left(west: Int, south: Int) -> Int? { distance_shown(west, south).cut(' ').0.to_int() }

test "no squares are left at the station, and each step away from it adds one" {
  // The far station of this moor is in row 13.
  (west, north) = (each(0, 1, 35, 70), each(0..13))
  here = squares_left(west, -north) else panic("it's a number")
  expect squares_left(west + 1, -north) == here + 1 and squares_left(west, -north - 1) == here + 1
  expect squares_left(0, 0) == 0 and squares_left(0, 1) == 1
}

test "hanging it again is nothing to do, unless the plan is full or the walk would end first" {
  var hike = hike_over([], :rain, 7)
  hike.hang(:tent)
  hike.spend(2, :busy)
  (spare, keys, is_idle) = each((3, "v", true), (2, "v", false), (200, "ve", false))
  hike.time = weather.last_train - spare
  var game = app.App { seed: 7, hike }
  app.press_each(edit game, keys)
  game.press(:enter)
  expect (game.hike.time == hike.time) == is_idle and game.preview is none
}

fn Hike.river_news(self) -> List<Note> { @journal.filter(note => note.text.contains("The rivers")) }

test "the rivers rise once and fall once, if it rains again just as they'd have fallen" {
  var hike = Hike.new(269), news = List<(Text, Note)>()
  hike.moor.set(hike.moor.start, :bothy)
  while hike.time < 21 * weather.hour {
    known = hike.river_news().size
    hike.spend(1, :resting)
    for note in hike.river_news()[known..] { news.push((weather.clock(hike.time), note)) }
  }

  expect news == [
    ("Day 1 10:00", Note { text: "The rivers rise.", is_bad: true }),
    ("Day 1 20:00", Note { text: "The rivers fall.", is_bad: false, is_all_clear: true }),
  ]
}

test "the journal tells of a spate that came and went while she slept" {
  var hike = hike_on(:bothy, :cloud, [(:bag, 0)])
  hike.weather = Hike.new(7).weather
  hike.time = weather.dusk
  hike.use(:bag)
  expect hike.river_news().map(note => note.text) == ["The rivers rise.", "The rivers fall."]
}

test "lost between two rivers, she only strays into them while they're down" {
  sky = each(Sky.drizzle, Sky.rain)
  var wades = 0
  for seed in 0..20 {
    var hike = hike_on(:heather, sky, [], u32(seed))
    hike.time = weather.dusk
    for side in [Direction.north, Direction.south] {
      hike.moor.set(hike.kit.here.toward(side), :river)
    }

    hike.walk(:east)
    if hike.moor.at(hike.kit.here) is :river { wades += 1 }
  }

  expect (wades == 0) == (sky == :rain)
}

test "a step into a spate is refused when she's lost too, and doesn't change her luck" {
  var hike = hike_on(:heather, :rain, [], u32(each(0..10)))
  hike.time = weather.dusk
  hike.moor.set(hike.kit.here.toward(:east), :river)
  var twin = copy hike
  expect hike.is_lost()
  expect hike.walk(:east) fails :in_spate
  expect hike.rng.below(1_000_000) == twin.rng.below(1_000_000)
}

test "whatever lies on it, in any light or weather, a square shows whether it's in spate" {
  terrain = each(Terrain.all.filter(terrain => terrain.minutes is not none))
  var hike = hike_over([terrain], each(Sky.all))
  (home, next) = (hike.kit.here, hike.kit.here.toward(:east))
  is_dropped = each(false, true)
  hike.kit.carry_to(next)
  if is_dropped { hike.reach(:bag) }
  hike.kit.carry_to(home)
  hike.time = each(12 * weather.hour, weather.dusk)
  drawn = moor_view.draw(hike, 44).text().lines()[next.y].pad_end(4).char_list()[2..4]
  is_refused = hike.minutes_to(next) is none
  expect drawn.has('§') == is_refused and drawn.has('~') == (terrain == :river and not is_refused)
  expect (drawn[0] == '!') == is_dropped and (drawn[1] == '!') == (is_dropped and terrain != :river)
}

// She never tires or chills, so only the land and the rivers can hold her up.
test "there's a way across in time with no waiting, even if the rivers never fall" {
  var hike = Hike.new(u32(each(0..100)))
  if each(false, true) { hike.weather = weather.constant(:rain) }
  var ways = Routes {}
  while hike.ending is none {
    hike.body = Body {}
    hike.walk(ways.best_step(hike, hike.moor.finish) else panic("she has to wait"))
  }

  expect hike.ending == :caught_train
}
