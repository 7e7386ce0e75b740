// Putting back all that's laid out, as r and x do. repack_steps.stet works out the order and where
// each thing goes.
part of hike

// All that was laid out is packed or dangling, unless the walk has ended. Nothing else has moved.
spec fn stows_only_what_was_out(before: Kit, after: Hike) -> Bool {
  every kind: Kind {
    if not before.is_laid_out(kind) {
      has_stayed(before.item(kind), after.kit.item(kind))
    } else if after.ending is none {
      after.kit.item(kind).place is :packed(_, _) | :dangling
    }
  }
}

// Puts back everything that's laid out, and hangs whatever won't go in.
pub fn Hike.repack(edit self, fold: Fold) {
  claim fails == (old @ending is not none or (old @kit).laid_out().is_empty())
  claim stows_only_what_was_out(old @kit, self)

  // It's the repack that a plan is measured against.
  claim if succeeds {
    repacked = (old self).after_repacking(fold)
    identical(@kit, repacked.kit) and @ending == repacked.ending
  }

  // She only hangs a thing if there's no room for it when its turn comes.
  claim before Hike.hang(walk, kind) {
    repack_steps.has_no_room(walk.kit, kind, walk.possible_fold(kind, fold))
  }

  @refuse_if_over()
  if @kit.laid_out().is_empty() { fail Refusal.nothing_laid_out }
  outcome = @put_back_best(fold)
  if @ending is not none { return }
  if outcome.hung.is_empty() {
    @note("It all goes back in.")
  } else {
    @warn_of_dangling(outcome.hung)
  }
}

fn Hike.warn_of_dangling(edit self, kinds: [Kind]) {
  proved require @ending is none

  @warn("It fit this morning! Left dangling: {kinds.map(kind => kind.title).join(", ")}.")
}

// The walk as a repack would leave it, apart from the journal's line about how that went.
fn Hike.after_repacking(self, fold: Fold) -> Hike {
  var after = copy self
  _ = after.put_back_best(fold) catch _ { panic("putting back is never refused") }
  after
}

// Follows an old layout, unless retracing her digging does better.
fn Hike.put_back_best(edit self, fold: Fold) -> Outcome {
  // What came out since she last packed anything goes back in, unless some of it has grown.
  claim if succeeds and @ending is none and not result.needed_more_room {
    is_all_packed(old @kit, @kit)
  }

  claim stows_only_what_was_out(old @kit, self)

  likely_fold = if @body.is_numb() { Fold.hasty } else { fold }
  steps = repack_steps.from_layouts(@kit, [@last_layout, @morning_layout], likely_fold)
  var retraced = copy self
  var outcome = @put_back(steps, fold)

  // The steps can't tell what will swell or shrink while she works, so this is judged by doing
  // both.
  if not outcome.hung.is_empty() {
    other = retraced.put_back(repack_steps.retracing(retraced.kit), fold)
    if outcome.hung_what_fit_before() or cells_outside(retraced.kit) < cells_outside(@kit) {
      self = retraced
      outcome = other
    }
  }

  outcome
}

spec fn is_all_packed(before: Kit, after: Kit) -> Bool {
  every kind: Kind {
    not before.is_laid_out(kind) or after.item(kind).place is :packed(_, _)
  }
}

// How a repack or a plan went. `hung` is what she hung, in that order. A thing needed more room
// than it had left if it was bigger at its turn than when it came out, or if it hadn't come out
// since she last packed anything.
data Outcome { hung: List<Kind> = [], needed_more_room: Bool = false }

// Whether she hung a thing, though nothing needed more room than it had left.
fn Outcome.hung_what_fit_before(self) -> Bool { not @hung.is_empty() and not @needed_more_room }

// Whether a thing is among those that came out, and would go back no bigger than it was then.
fn Hike.is_as_small_as_in(self, came_out: [Item], kind: Kind, fold: Fold) -> Bool {
  size = gear.size(kind, @kit.item(kind).wetness(), @possible_fold(kind, fold))
  came_out.any(was => was.kind == kind and size <= was.cells().size)
}

// Things may swell while she works, so each is aimed when its turn comes.
fn Hike.put_back(edit self, steps: [repack_steps.Step], fold: Fold) -> Outcome {
  proved require repack_steps.is_whole_repack(@kit, steps)
  claim succeeds and stows_only_what_was_out(old @kit, self)
  claim if succeeds and @ending is none and result.hung.is_empty() { is_all_packed(old @kit, @kit) }

  claim if succeeds and @ending is none and not result.needed_more_room {
    repack_steps.has_all_come_out(old @kit)
  }

  claim if succeeds and repack_steps.retraces(old @kit, steps) and not result.needed_more_room {
    result.hung.is_empty()
  }

  came_out = @kit.came_out
  var outcome = Outcome {}
  for done, step in steps {
    invariant every i in done..steps.size { @kit.is_laid_out(steps[i].kind) }
    invariant @ending is not none
      or every i in 0..done { @kit.item(steps[i].kind).place is :packed(_, _) | :dangling }
    invariant every kind: Kind {
      (old @kit).is_laid_out(kind) or has_stayed((old @kit).item(kind), @kit.item(kind))
    }

    invariant not outcome.hung.is_empty()
      or every i in 0..done { @kit.item(steps[i].kind).place is :packed(_, _) }
    invariant outcome.needed_more_room or every i in 0..done {
      any was in came_out { was.kind == steps[i].kind }
    }

    // While she retraces and nothing has grown, the room of each thing that's left stays open.
    invariant if repack_steps.retraces(old @kit, steps) and not outcome.needed_more_room {
      outcome.hung.is_empty() and every i in done..steps.size {
        steps[i].spot is :vacated(was) and kit.is_vacant(@kit.items, was)
      }
    }

    if @ending is not none { break }
    own_fold = @possible_fold(step.kind, fold)
    if not @is_as_small_as_in(came_out, step.kind, fold) { outcome.needed_more_room = true }

    if repack_steps.aim_for(@kit, step, own_fold) is some(aim) {
      spec before = @kit
      @pack(step.kind, aim)

      // It's under all the rooms that are still to be filled, and nothing else has moved.
      prove if repack_steps.retraces(old @kit, steps) and not outcome.needed_more_room {
        every i in done + 1..steps.size {
          steps[i].spot is :vacated(was) and kit.is_under(@kit.item(step.kind), was)
        }
      }

      prove every item in @kit.items {
        item.kind == step.kind or item.place is not :packed(_, _) or item == before.item(item.kind)
      }
    } else {
      @hang(step.kind)
      outcome.hung.push(step.kind)
    }
  }

  outcome
}

// There are two ways to count what hasn't gone in, each at dry, neat sizes. They only rank two
// tries differently if the walk's end cuts one short, and leaves things on the ground.

// This counts what's on the ground, so one repack can't beat another by stopping before it has hung
// anything. What's worn or left behind is the same for both.
fn cells_outside(carried: Kit) -> Int {
  carried.items.filter(item => item.place is not :packed(_, _)).sum(item => item.kind.cells)
}

// This doesn't, so a plan isn't swapped for a repack just because she'd have time to finish that.
fn cells_dangling(carried: Kit) -> Int {
  carried.items.sum(item => if item.place is :dangling { item.kind.cells } else { 0 })
}
