// Digs, dries and repacks at random, and checks that what came out of the pack goes back in unless
// it has grown. It keeps its own record of what came out, and knows nothing of layouts.
import random { Rng }
import ./gear { Fold, Kind }
import ./hike { Hike, Plan }
import ./kit { Aim, Item }
import ./square { Direction }

// The kinds of repack that have to come up, or the check would pass without having been tried.
type Trial = same_size | dried | folded_smaller | one_kept_out | after_a_step | in_the_rain

type Packer {
  walk: Hike,
  rng: Rng,
  // Each thing that has come out since she last packed anything, as it was in the pack.
  came_out: Map<Kind, Item> = Map(),
  has_stepped: Bool = false,
  trials: List<Trial> = [],
}

fn is_packed(item: Item) -> Bool { item.place is :packed(_, _) }

fn Packer.act(edit self) {
  kind = Kind.all[@rng.below(Kind.all.size)]
  fold = Fold.all[@rng.below(2)]
  match @rng.below(20) {
    0..=4 => @walk.reach(kind)
    5..=9 => @walk.repack(fold)
    10..=11 => @walk.use([Kind.coat, Kind.jumper, Kind.wellies, Kind.tent][@rng.below(4)])
    12 => @walk.hang(kind)
    13 => @walk.lay_out_everything()
    14..=15 => @walk.pack(kind, Aim { column: @rng.below(6), turns: @rng.below(4), fold })
    16 if @walk.kit.laid_out().is_empty() => @walk.walk(Direction.all[@rng.below(4)])
    else => @walk.wait()
  }
}

fn Packer.keep_track(edit self, before: Hike) {
  if @walk.kit.here != before.kit.here { @has_stepped = not @came_out.is_empty() }
  for was in before.kit.items {
    now = @walk.kit.item(was.kind)
    if is_packed(was) and not is_packed(now) { @came_out[was.kind] = was }
    if is_packed(now) and not is_packed(was) { (@came_out, @has_stepped) = (Map(), false) }
  }
}

// The size that a thing went back at. For one that was hung, it's the biggest that it was
// meanwhile.
fn size_going_back(before: Hike, after: Hike, kind: Kind, fold: Fold) -> Int {
  if is_packed(after.kit.item(kind)) { return after.kit.item(kind).cells().size }
  news = after.journal[before.journal.size..].map(note => note.text).join(" ")
  was_numb = before.body.is_numb() or news.contains("too numb")
  wettest = gear.Wetness.all.last_where(wetness => news.contains("{kind.title} got {wetness.name}"))
  wetnesses = [before.kit.item(kind).wetness(), wettest else :dry]
  wetnesses.map(wetness => gear.size(kind, wetness, if was_numb { :hasty } else { fold })).max()
    else panic("there are two")
}

// Tries a repack on a copy of the walk.
fn Packer.expect_refit(edit self, fold: Fold) {
  out = @walk.kit.laid_out()
  if out.is_empty() or not out.all(kind => @came_out.has(kind)) { return }
  var after = copy @walk
  after.repack(fold)
  has_grown =
    out.any(kind => size_going_back(@walk, after, kind, fold) > @came_out[kind].cells().size)
  if has_grown or after.ending is not none { return }
  expect out.filter(kind => not is_packed(after.kit.item(kind))) == []

  for kind in out {
    (was, now) = (@came_out[kind], after.kit.item(kind))
    if now.cells().size == was.cells().size {
      @trials.push_unique(:same_size)
    } else {
      @trials.push_unique(if now.wetness() == was.wetness() { :folded_smaller } else { :dried })
    }
  }

  if @came_out.size > out.size { @trials.push_unique(:one_kept_out) }
  if @has_stepped { @trials.push_unique(:after_a_step) }
  if @walk.sky().is_falling() { @trials.push_unique(:in_the_rain) }
}

test "what came out since she last packed anything goes back in, unless some of it has grown" {
  set_time_limit(120s)
  var trials = List<Trial>()
  for seed in 0..200 {
    var packer = Packer { walk: Hike.new(u32(seed)), rng: random.new(seed) }
    while packer.walk.ending is none {
      for fold in Fold.all { packer.expect_refit(fold) }
      before = copy packer.walk
      packer.act() catch _ {}
      packer.keep_track(before)
    }

    trials.extend(packer.trials)
  }

  // Each comes up in at least five walks.
  expect Trial.all.filter(trial => trials.count(each => each == trial) < 5) == []
}

// Tries a quick plan on a copy of the walk, and returns whether it had to get everything back in.
// Nothing may dangle, or she might lay that out with the rest.
fn Packer.expect_plan_to_refit(self, plan: Plan) -> Bool {
  out = @walk.kit.laid_out()
  if out.is_empty() or not out.all(kind => @came_out.has(kind)) { return false }
  if not @walk.kit.kinds_at(:dangling).is_empty() { return false }
  var after = copy @walk
  after.follow(plan)
  has_grown = out.any(kind => {
    now = gear.size(kind, @walk.kit.item(kind).wetness(), @walk.possible_fold(kind, plan.fold))
    max(now, size_going_back(@walk, after, kind, plan.fold)) > @came_out[kind].cells().size
  })

  if has_grown or after.ending is not none { return false }
  expect out.filter(kind => not is_packed(after.kit.item(kind))) == []
  true
}

test "a plan gets what came out back in too, whatever is wanted, unless some of it has grown" {
  set_time_limit(120s)
  var trials = 0
  for seed in 0..60 {
    var packer = Packer { walk: Hike.new(u32(seed)), rng: random.new(seed) }
    while packer.walk.ending is none {
      plan = Plan { fold: Fold.all[packer.rng.below(2)], wanted: [Kind.all[seed % 12]] }
      if packer.expect_plan_to_refit(plan) { trials += 1 }
      before = copy packer.walk
      packer.act() catch _ {}
      packer.keep_track(before)
    }
  }

  expect trials >= 50
}
