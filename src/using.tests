// What each thing does when she uses it.
import ./kit { flat }

test "using a thing means laying out what covers it, and using it again takes it off" {
  var hike = hike_over([])
  hike.start_with([(:coat, 0), (:stove, 0)])
  hike.use(:coat)
  expect hike.is_wearing(:coat) and hike.kit.laid_out() == [:stove]
  hike.use(:coat)
  expect hike.kit.laid_out() == [:coat, :stove]
}

test "she doesn't dig for a thing that would be no use" {
  var hike = hike_over([], :rain)
  (hike.meals, hike.brews, hike.battery) = (0, 0, 0)
  before = hike.kit
  kind = each(Kind.food, Kind.stove, Kind.lamp, Kind.aid, Kind.towel, Kind.socks, Kind.tent)
  expect hike.use(kind) fails _
  expect hike.kit.items == before.items and hike.kit.here == before.here and hike.elapsed() == 0
}

test "if the train goes while she's busy, she stops where she's got to" {
  var hike = hike_on(:bothy, :cloud, [(:food, 0), (:coat, 1), (:lamp, 3), (:bag, 3)])
  hike.time = weather.last_train - 2
  kind = each(Kind.food, Kind.bag)
  hike.use(kind)
  expect hike.ending == :missed_train and hike.time == weather.last_train + 1
  expect hike.meals == 5 and hike.kit.item(:food).place is :packed(_, _)
}

test "if the walk ends while she pitches the tent or reads the map, she doesn't finish" {
  var hike = hike_on(:path, :clear, [(:tent, 0), (:map, 4)])
  hike.time = weather.last_train - 3
  notes = hike.journal.size
  hike.use(each(Kind.tent, Kind.map))
  expect hike.ending == :missed_train and hike.journal.size == notes
  expect not hike.is_tent_up and not hike.seen.has(Square { x: 16, y: 0 })
}

test "food, tea and first aid each mend one trouble" {
  var hike = hike_over([], :clear)
  hike.body = Body { warmth: 2000, energy: 1000, is_limping: true }
  for kind in [Kind.food, Kind.stove, Kind.aid] { hike.use(kind) }
  expect not hike.body.is_weary() and not hike.body.is_numb() and not hike.body.is_limping
  expect hike.meals == 4 and hike.brews == 3
}

test "there are five meals, and gas for four brews" {
  (kind, uses, refusal) = each((Kind.food, 5, Refusal.no_food), (Kind.stove, 4, Refusal.no_gas))
  var hike = hike_over([], :clear)
  for _ in 0..uses { hike.use(kind) }
  expect hike.use(kind) fails reason and reason == refusal
}

test "the towel and the spare socks take her wetness on themselves" {
  var hike = hike_over([])
  hike.body = Body { clothes: 900, feet: 1000 }
  for kind in [Kind.towel, Kind.socks] { hike.use(kind) }
  expect hike.body.clothes == 0 and not hike.body.has_wet_feet()
  expect hike.kit.item(:towel).wetness() == :soaked and hike.kit.item(:socks).wetness() == :soaked
}

test "she keeps her socks on if the spare pair got wetter than them while she dug it out" {
  var hike = hike_on(:river, :cloud, [(:socks, 0)])
  hike.body.feet = 100
  hike.use(:socks)
  expect hike.kit.item(:socks).wetness() == :damp and not hike.body.has_wet_feet()
}

test "using a thing never leaves her feet wetter" (
  kind: Kind,
  sky: Sky,
  is_wading: Bool,
  hers: gear.Water,
  its: gear.Water,
) {
  var hike = hike_on(if is_wading { :river } else { :path }, sky, [(kind, 0)])
  expect hike.kit.lay_out(kind)
  hike.kit.wet(kind, its)
  expect hike.kit.pack(kind, flat(0))
  hike.body.feet = hers
  hike.use(kind) catch _ {}
  expect hike.body.feet <= hers
}

test "wellies keep a bog out, and are slow on a path" {
  var hike = hike_over([:bog, :path])
  hike.use(:wellies)
  hike.walk(:east)
  hike.body.is_limping = false
  expect not hike.body.has_wet_feet() and hike.minutes_to(hike.kit.here.toward(:east)) == 18
}

test "the tent needs path, heather, wood or high ground, and the bag anything but a river" {
  terrain = each(Terrain.all.filter(terrain => terrain.minutes is not none))
  var hike = hike_on(terrain, :clear, [(:tent, 0), (:bag, 0)])
  if terrain is :path | :heather | :wood | :tops {
    hike.use(:tent)
    expect hike.use(:tent) fails :already_pitched
  } else {
    expect hike.use(:tent) fails :no_pitch
  }

  if terrain is :river {
    expect hike.use(:bag) fails :no_bed
  } else {
    expect hike.use(:bag) succeeds
  }
}

type Striking = packed | hung | left

test "a tent shelters its own square, until it's packed, hung or left" {
  var hike = hike_on(:heather, :cloud, [(:tent, 0)])
  camp = hike.kit.here
  hike.use(:tent)
  expect hike.shelter_at(camp) == :tent and hike.shelter_at(camp.toward(:east)) == :open_air
  match each(Striking.all) {
    :packed => hike.pack(:tent, flat(0))
    :hung => hike.hang(:tent)
    :left => for direction in [Direction.east, Direction.west] { hike.walk(direction) }
  }

  expect hike.shelter_at(camp) == :open_air
}

test "a wet night in the tent ends at dawn, with the bag dry and the tent soaked" {
  var hike = hike_over([:heather], :rain)
  hike.start_with([(:bag, 0), (:tent, 0), (:coat, 0)])
  hike.use(:coat)
  hike.walk(:east)
  hike.time = weather.dusk
  hike.use(:tent)
  hike.use(:bag)
  expect weather.clock(hike.time) == "Day 2 06:00"
  expect hike.kit.item(:bag).wetness() == :dry and hike.kit.item(:tent).wetness() == :soaked
  hike.repack(:neat)
  expect not hike.is_tent_up
}

test "a wet night in the open wakes her before it's too late" {
  var hike = hike_over([], :rain)
  hike.time = weather.dusk
  hike.use(:bag)
  expect hike.is_dark() and hike.ending is none and hike.body.is_numb()
  expect hike.use(:bag) fails :too_cold
}

test "the bag gives a two-hour nap, or from 18:00 sleep until 06:00, and the lamp is off meanwhile" {
  (in_bed, awake) =
    each((18 * 60 - 1, "Day 1 19:59"), (18 * 60, "Day 2 06:00"), (29 * 60, "Day 2 06:00"))
  var hike = hike_on(:bothy, :cloud, [(:bag, 0), (:lamp, 4)])
  hike.use(:lamp)
  hike.reach(:bag)
  hike.time = in_bed
  battery = hike.battery
  hike.use(:bag)
  expect weather.clock(hike.time) == awake and hike.battery == battery
}

test "the lamp lights the dark until its battery is flat" {
  var hike = hike_over([], :clear)
  hike.time = weather.dusk
  hike.use(:lamp)
  hike.spend(298, :resting)
  expect hike.has_light()
  hike.spend(1, :resting)
  expect not hike.has_light()
}

test "a dry map shows 16 squares, a damp one 8 and a soaked one none" {
  (water, range) = each((0, 16), (500, 8), (1000, 0))
  var hike = hike_over([], :mist)
  hike.reach(:map)
  hike.kit.wet(:map, water)
  hike.use(:map)
  expect hike.seen.count(square => square.y == 0) == if range == 0 { 0 } else { range + 1 }
}

test "a bearing lasts three hours, and a soaked map gives none" {
  water = each(0, 1000)
  var hike = hike_on(:heather, :mist, [(:map, 0)])
  hike.reach(:map)
  hike.kit.wet(:map, water)
  hike.use(:map)
  hike.time += 3 * 60 - 1
  expect hike.is_lost() == (water == 1000)
  hike.time += 1
  expect hike.is_lost()
}
