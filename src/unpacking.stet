// Taking things out and putting them back one at a time, which all takes time in the weather.
part of hike

const minutes_to_lay_out = 2
const minutes_to_hang = 1
pub const minutes_to_wait = 30

// The minutes that it takes to get a thing onto the ground.
pub fn Hike.minutes_to_reach(self, kind: Kind) -> Int {
  if @kit.is_laid_out(kind) { 0 } else { minutes_to_lay_out * (@kit.in_the_way(kind).size + 1) }
}

// All that covered the thing is now on the ground beside her.
spec fn is_dug_out(before: Kit, after: Kit, kind: Kind) -> Bool {
  every item in before.items {
    if kit.is_above(item, before.item(kind)) { after.is_laid_out(item.kind) }
  }
}

// Apart from the thing itself, only what was in its way has moved, and that's laid out.
spec fn only_digs_for(before: Kit, after: Kit, kind: Kind) -> Bool {
  every other: Kind {
    other == kind
      or has_stayed(before.item(other), after.item(other))
      or (after.is_laid_out(other) and before.in_the_way(kind).has(other))
  }
}

// Lays a thing out, after laying out everything that's in its way.
pub fn Hike.reach(edit self, kind: Kind) {
  claim fails == (old @ending is not none or (old @kit).is_left_behind(kind))
  claim if succeeds and @ending is none {
    @kit.is_laid_out(kind) and is_dug_out(old @kit, @kit, kind)
  }

  // So is all that's listed as in its way.
  claim if succeeds and @ending is none {
    every other in (old @kit).in_the_way(kind) { @kit.is_laid_out(other) }
  }

  // Everything else stays where it was.
  claim if (old @kit).is_laid_out(kind) { nothing_has_moved(old @kit, @kit) }
  claim every other: Kind {
    has_stayed((old @kit).item(other), @kit.item(other))
      or (@kit.is_laid_out(other) and (other == kind or (old @kit).in_the_way(kind).has(other)))
  }

  @refuse_if_over()
  if @kit.is_left_behind(kind) { fail Refusal.left_behind }
  @dig_for(kind)
}

// Empties the pack and its straps.
pub fn Hike.lay_out_everything(edit self) {
  @refuse_if_over()
  carried = @kit.items.filter(item => item.place is :packed(_, _) | :dangling)
  @dig_for_each(carried.map(item => item.kind))
}

// Lays out whatever is wet, so that it can dry.
pub fn Hike.lay_out_wet_things(edit self) {
  @refuse_if_over()
  wet = @kit.items.filter(item => item.wetness() is not :dry and item.place is not :lying(_))
  if wet.is_empty() { fail Refusal.nothing_wet }
  @dig_for_each(wet.map(item => item.kind))
}

fn Hike.dig_for_each(edit self, wanted: [Kind]) {
  proved require every kind in wanted { not @kit.is_left_behind(kind) }

  // Apart from the things themselves, only what was packed can have been in their way.
  claim every kind: Kind {
    has_stayed((old @kit).item(kind), @kit.item(kind))
      or (@kit.is_laid_out(kind)
        and (wanted.has(kind) or (old @kit).item(kind).place is :packed(_, _)))
  }

  for kind in wanted { @dig_for(kind) }
}

fn Hike.dig_for(edit self, wanted: Kind) {
  proved require not @kit.is_left_behind(wanted)
  claim if @ending is none {
    @kit.is_laid_out(wanted)
      and is_dug_out(old @kit, @kit, wanted)
      and every kind in (old @kit).in_the_way(wanted) { @kit.is_laid_out(kind) }
  }

  claim every kind: Kind {
    has_stayed((old @kit).item(kind), @kit.item(kind))
      or (@kit.is_laid_out(kind) and (kind == wanted or (old @kit).in_the_way(wanted).has(kind)))
  }

  order = @kit.in_the_way(wanted) + [wanted]

  // When a thing's turn comes, all that covered it is already laid out.
  prove @kit.can_come_out(order)
  prove every kind in order { not @kit.is_left_behind(kind) }
  for done, next in order {
    invariant every kind: Kind {
      if order[..done].has(kind) {
        @kit.is_laid_out(kind)
      } else {
        has_stayed((old @kit).item(kind), @kit.item(kind))
      }
    }

    if @ending is not none { return }
    if @kit.is_laid_out(next) { continue }
    prove (old @kit).has_all_above(order[..done], next)
    @put_down(next)
    @spend(minutes_to_lay_out, :busy)
  }
}

// Every caller has to prove that the thing can come out.
fn Hike.put_down(edit self, kind: Kind) {
  proved require not kit.has_anything_above(@kit, @kit.item(kind)) and not @kit.is_left_behind(kind)
  claim @kit.is_laid_out(kind)
  claim every other: Kind { other == kind or @kit.item(other) == (old @kit).item(other) }

  is_out = @kit.lay_out(kind)

  // So the panic can't be reached.
  prove is_out
  if not is_out { panic("everything above it was laid out first") }
}

// Hard things don't fold, and numb fingers can only stuff things in.
pub fn Hike.possible_fold(self, kind: Kind, wanted: Fold) -> Fold {
  if not kind.is_soft() { :neat } else if @body.is_numb() { :hasty } else { wanted }
}

pub fn minutes_to_pack(kind: Kind, fold: Fold) -> Int {
  if kind.is_soft() and fold is :neat { 2 + kind.cells } else { 1 }
}

// The thing goes in first, so that it's the size that the player saw. The rest then lie out for as
// long as it took.
pub fn Hike.pack(edit self, kind: Kind, aim: Aim) {
  claim succeeds
    == (old @ending is none
      and (old @kit).is_laid_out(kind)
      and not (aim.fold is :neat and kind.is_soft() and (old @body).is_numb())
      and (old @kit).settled(kind, aim).is_inside())
  claim if succeeds { @kit.item(kind).place is :packed(held, _) and held == aim }
  claim if succeeds { @kit.item(kind) == (old @kit).settled(kind, aim) }
  claim @kit.item(kind).water == (old @kit).item(kind).water
  claim only_moves(old @kit, @kit, kind)

  @refuse_if_over()
  if not @kit.is_laid_out(kind) { fail Refusal.not_laid_out }
  if aim.fold is :neat and @possible_fold(kind, :neat) is :hasty { fail Refusal.numb }
  if not @kit.pack(kind, aim) { fail Refusal.no_room }
  if kind is :tent { @is_tent_up = false }
  @spend(minutes_to_pack(kind, aim.fold), :busy)
}

// Ties a thing to the outside of the pack, reaching it first if need be.
pub fn Hike.hang(edit self, kind: Kind) {
  claim fails
    == (old @ending is not none
      or (old @kit).item(kind).place is :dangling
      or (old @kit).is_left_behind(kind))
  claim if succeeds and @ending is none { @kit.item(kind).place is :dangling }
  claim if (old @kit).is_laid_out(kind) { only_moves(old @kit, @kit, kind) }
  claim only_digs_for(old @kit, @kit, kind)

  @refuse_if_over()
  if @kit.item(kind).place is :dangling { fail Refusal.already_dangling }
  @reach(kind)
  if @ending is not none { return }
  @kit.hang(kind)
  if kind is :tent { @is_tent_up = false }
  @spend(minutes_to_hang, :busy)
}

// Puts back everything that's laid out, and hangs whatever won't go in.
pub fn Hike.repack(edit self, wanted: Fold) {
  claim fails == (old @ending is not none or (old @kit).laid_out().is_empty())
  claim every kind: Kind {
    if not (old @kit).is_laid_out(kind) {
      has_stayed((old @kit).item(kind), @kit.item(kind))
    } else if @ending is none {
      @kit.item(kind).place is :packed(_, _) | :dangling
    }
  }

  // It's the repack that a plan is measured against.
  claim if succeeds {
    repacked = (old self).after_repacking(wanted)
    identical(@kit, repacked.kit) and @ending == repacked.ending
  }

  // She only hangs a thing if there's no room for it when its turn comes.
  claim before Hike.hang(walk, kind) {
    repacking.has_no_room(walk.kit, kind, walk.possible_fold(kind, wanted))
  }

  @refuse_if_over()
  if @kit.laid_out().is_empty() { fail Refusal.nothing_laid_out }
  outcome = @put_back_best(wanted)
  if @ending is not none { return }
  if outcome.overflow.is_empty() { return @note("It all goes back in.") }
  @warn("It fit this morning! Left dangling: {outcome.overflow.join(", ")}.")
}

// Follows the usual plan, unless retracing her digging does better.
fn Hike.put_back_best(edit self, wanted: Fold) -> Outcome {
  // What came out since she last packed anything goes back in, unless some of it has grown.
  claim if succeeds and @ending is none and not result.has_excuse { is_all_packed(old @kit, @kit) }
  claim every kind: Kind {
    if not (old @kit).is_laid_out(kind) {
      has_stayed((old @kit).item(kind), @kit.item(kind))
    } else if @ending is none {
      @kit.item(kind).place is :packed(_, _) | :dangling
    }
  }

  planned_fold = if @body.is_numb() { Fold.hasty } else { wanted }
  steps = repacking.plan(@kit, [@last_layout, @morning_layout], planned_fold)
  var retraced = copy self
  var outcome = @put_back(steps, wanted)

  // A plan can't tell what will swell or shrink while she works, so this is judged by doing both.
  if not outcome.overflow.is_empty() {
    other = retraced.put_back(repacking.retracing(retraced.kit), wanted)
    if not outcome.has_excuse or cells_outside(retraced.kit) < cells_outside(@kit) {
      self = retraced
      outcome = other
    }
  }

  outcome
}

spec fn is_all_packed(before: Kit, after: Kit) -> Bool {
  every kind: Kind {
    not before.is_laid_out(kind) or after.item(kind).place is :packed(_, _)
  }
}

fn cells_outside(carried: Kit) -> Int {
  carried.items.filter(item => item.place is not :packed(_, _)).sum(item => item.kind.cells)
}

// There's an excuse for an overflow if some thing was bigger at its turn than when it came out, or
// hadn't come out since she last packed anything.
data Outcome { overflow: List<Text> = [], has_excuse: Bool = false }

// Whether a thing is among those that came out, and would go back no bigger than it was then.
fn Hike.is_as_small_as_in(self, came_out: [Item], kind: Kind, wanted: Fold) -> Bool {
  size = gear.size(kind, @kit.item(kind).wetness(), @possible_fold(kind, wanted))
  came_out.any(was => was.kind == kind and size <= was.cells().size)
}

// Things may swell while she works, so each is aimed when its turn comes.
fn Hike.put_back(edit self, steps: [repacking.Step], wanted: Fold) -> Outcome {
  proved require repacking.is_whole_plan(@kit, steps)
  claim succeeds
  claim if succeeds and @ending is none and result.overflow.is_empty() {
    is_all_packed(old @kit, @kit)
  }

  claim if succeeds and @ending is none and not result.has_excuse {
    repacking.has_all_come_out(old @kit)
  }

  claim if succeeds and repacking.retraces(old @kit, steps) and not result.has_excuse {
    result.overflow.is_empty()
  }

  came_out = @kit.came_out
  var outcome = Outcome {}
  for done, step in steps {
    invariant every i in done..steps.size { @kit.is_laid_out(steps[i].kind) }
    invariant @ending is not none
      or every i in 0..done { @kit.item(steps[i].kind).place is :packed(_, _) | :dangling }
    invariant every kind: Kind {
      (old @kit).is_laid_out(kind) or has_stayed((old @kit).item(kind), @kit.item(kind))
    }

    invariant not outcome.overflow.is_empty()
      or every i in 0..done { @kit.item(steps[i].kind).place is :packed(_, _) }
    invariant outcome.has_excuse or every i in 0..done {
      any was in came_out { was.kind == steps[i].kind }
    }

    // While she retraces and nothing has grown, the room of each thing that's left stays open.
    invariant if repacking.retraces(old @kit, steps) and not outcome.has_excuse {
      outcome.overflow.is_empty() and every i in done..steps.size {
        steps[i].spot is :vacated(was) and kit.is_vacant(@kit.items, was)
      }
    }

    if @ending is not none { break }
    fold = @possible_fold(step.kind, wanted)
    if not @is_as_small_as_in(came_out, step.kind, wanted) { outcome.has_excuse = true }

    if repacking.aim_for(@kit, step, fold) is some(aim) {
      spec before = @kit
      @pack(step.kind, aim)

      // It's under all the rooms that are still to be filled, and nothing else has moved.
      prove if repacking.retraces(old @kit, steps) and not outcome.has_excuse {
        every i in done + 1..steps.size {
          steps[i].spot is :vacated(was) and kit.is_under(@kit.item(step.kind), was)
        }
      }

      prove every item in @kit.items {
        item.kind == step.kind or item.place is not :packed(_, _) or item == before.item(item.kind)
      }
    } else {
      @hang(step.kind)
      outcome.overflow.push(step.kind.title)
    }
  }

  outcome
}

pub fn Hike.wait(edit self) {
  claim nothing_has_moved(old @kit, @kit)

  @refuse_if_over()
  @spend(minutes_to_wait, :resting)
}
