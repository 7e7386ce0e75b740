// Follows plans in chosen cases, and then from random starts against a slow model and a repack.
import ./by_hand

test "a plan takes in what dangles, at two minutes to untie it, and leaves what won't go" {
  var hike = hike_on(:wood, :cloud, [(:tent, 0), (:lamp, 0)])
  for kind in [Kind.lamp, Kind.tent] { hike.hang(kind) }
  start = hike.time
  hike.follow(Plan {})
  expect hike.kit.kinds_at(:dangling) == [] and hike.time - start == (2 + 10) + (2 + 1)
  expect hike.journal.last() == Note { text: "It all goes in.", news: :ordinary }

  var stuffed = hike_over([], :clear, 7)
  stuffed.hang(:tent)
  stuffed.follow(Plan { fold: :hasty })
  expect stuffed.elapsed() == 3 and stuffed.kit.kinds_at(:dangling) == [:tent]
  expect stuffed.journal.last()
    == Note { text: "It fit this morning! Left dangling: tent.", news: :bad }
}

test "a plan strikes the tent, and leaves what's worn or on another square" {
  var hike = hike_on(:path, :clear, [(:tent, 0), (:coat, 0), (:stove, 4)])
  hike.use(:coat)
  hike.use(:tent)
  hike.follow(Plan { scope: each(Scope.all), wanted: [:coat, :food] })
  expect not hike.is_tent_up and hike.kit.item(:tent).place is :packed(_, _)
  expect hike.is_wearing(:coat) and hike.kit.is_left_behind(:food)
}

test "numb fingers fold hastily in a plan, from the start or from partway through" {
  (warmth, neat_things) = each((30 * body.percent - 1, 0), (30 * body.percent, 1))
  var hike = hike_on(:path, :cloud, [(:tent, 0), (:bag, 0)])
  hike.lay_out_everything()
  hike.body.warmth = warmth
  hike.follow(Plan {})
  expect hike.kit.layout().size == 2
  expect hike.kit.layout().count(layer => layer.aim.fold is :neat) == neat_things
}

test "a thing that swells as she unties it is hung again" {
  var hike = hike_over([], :rain, 7)
  hike.hang(:tent)
  hike.spend(2, :busy)
  hike.follow(Plan {})
  expect hike.kit.kinds_at(:dangling) == [:tent] and hike.elapsed() == 5 + 2 + 1
}

test "a plan stops where the walk ends, and writes nothing about how it went" {
  var hike = hike_over([], :clear)
  hike.time = weather.last_train - each(0, 10, 30, 69)
  hike.follow(Plan { scope: :full })
  expect hike.ending == :missed_train and hike.time == weather.last_train + 1
  expect not hike.journal.any(note => note.text.contains("goes in") or note.text.contains("dangl"))
  expect hike.follow(Plan {}) fails :over
}

test "a plan that the walk's end cuts short isn't swapped for a repack that she'd finish" {
  var hike = hike_on(:path, :clear, [(:tent, 0), (:lamp, 0)])
  hike.hang(:tent)
  hike.time = weather.last_train - 1
  expect hike.after_repacking(:neat).ending is none
  hike.follow(Plan {})
  expect hike.ending == :missed_train and hike.kit.laid_out() == [:tent, :lamp]
}

// The plan's own way leaves more dangling than r does here.
test "if a thing swells or shrinks partway and a repack does better, she repacks" {
  var hike = Hike.new(6074)
  hike.reach(:bag)
  for _ in 0..3 { hike.wait() }
  var unaided = copy hike
  _ = unaided.pack_best_fit(:neat, [])
  hike.follow(Plan {})
  expect cells_dangling(unaided.kit) > 0 and cells_dangling(hike.kit) == 0
  expect hike.journal.last()?.text == "It all goes in."
}

test "she repacks, even if more dangles, sooner than hang a thing when nothing has grown" {
  var hike = Hike.new(112)
  hike.weather = weather.constant(:clear)
  hike.use(:coat)
  hike.repack(:hasty)
  hike.reach(:bag)
  hike.repack(:neat)
  hike.reach(:wellies)
  hike.kit.wet(:tent, 100)
  hike.weather = weather.constant(:drizzle)
  var unaided = copy hike, repacked = copy hike
  expect unaided.pack_best_fit(:neat, []) == Outcome { hung: [:map], needed_more_room: false }
  repacked.repack(:neat)
  hike.follow(Plan {})
  expect hike.kit.items == repacked.kit.items and hike.kit.item(:tent).wetness() == :damp
}

fn any_kind(edit rng: Rng) -> Kind { Kind.all[rng.below(Kind.all.size)] }

fn any_plan(edit rng: Rng, scope: Scope) -> Plan {
  var wanted = List<Kind>()
  for _ in 0..rng.below(3) + rng.below(2) {
    if wanted.size < 2 { wanted.push_unique(any_kind(edit rng)) }
  }

  Plan { scope, fold: Fold.all[rng.below(2)], wanted }
}

// Does something to the gear that a player or the weather might.
fn Hike.rummage(edit self, edit rng: Rng) {
  (kind, fold) = (any_kind(edit rng), Fold.all[rng.below(2)])
  match rng.below(12) {
    0..=2 => @reach(kind)
    3 => @hang(kind)
    4 => @use([Kind.coat, Kind.jumper, Kind.wellies, Kind.lamp][rng.below(4)])
    5..=6 => @repack(fold)
    7 => @follow(any_plan(edit rng, :quick))
    8 => @pack(kind, Aim { column: rng.below(6), turns: rng.below(4), fold })
    else => for out in @kit.laid_out() { @kit.wet(out, rng.between(-600, 600)) }
  }
}

// Nothing gets wetter or drier in a wood, under cloud.
fn hike_in_still_air(seed: Int) -> Hike {
  var hike = Hike.new(u32(seed))
  hike.weather = weather.constant(:cloud)
  hike.moor.set(hike.kit.here, :wood)
  hike
}

fn expect_best(before: Hike, plan: Plan) {
  var after = copy before
  after.follow(plan)
  expect after.ending is none and after.kit.laid_out() == []
  expect by_hand.rank_of(before, after, plan.wanted) == by_hand.best_rank(before, plan)
}

test "no way of doing a quick plan's job by hand is better" {
  seed = each(0..40)
  var hike = hike_in_still_air(seed), rng = random.new(seed)
  for _ in 0..25 {
    hike.rummage(edit rng) catch _ {}
    hike.body.warmth = if rng.chance(0.1) { 25 * body.percent } else { body.full }
    plan = any_plan(edit rng, :quick)

    // The model is too slow for more.
    if by_hand.loose_things(hike, plan).size <= 8 { expect_best(hike, plan) }
  }
}

test "no way of doing a full plan's job by hand is better" {
  set_time_limit(120s)
  seed = each(0..16)
  var hike = hike_in_still_air(seed), rng = random.new(seed)
  for _ in 0..20 {
    hike.rummage(edit rng) catch _ {}
  }

  hike.body.warmth = body.full
  expect_best(hike, any_plan(edit rng, :full))
}

test "in any weather, a quick plan leaves no more dangling than r or x would" {
  seed = each(0..40)
  var hike = Hike.new(u32(seed)), rng = random.new(seed)
  hike.moor.set(hike.kit.here, [Terrain.path, Terrain.tops, Terrain.river, Terrain.bothy][seed % 4])
  for _ in 0..40 {
    if rng.chance(0.2) {
      hike.wait() catch _ {}
    } else {
      hike.rummage(edit rng) catch _ {}
    }

    plan = any_plan(edit rng, :quick)
    var planned = copy hike, repacked = copy hike
    planned.follow(plan) catch _ { return }
    repacked.repack(plan.fold) catch _ {}
    if repacked.ending is none {
      expect by_hand.cells_dangling(planned) <= by_hand.cells_dangling(repacked)
    }
  }
}
