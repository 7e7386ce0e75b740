// Packing to a plan, which takes in as much as it can and leaves the wanted things on top.
part of hike

// A full plan lays out all that's packed first, and a quick one leaves it where it is.
pub type Scope = quick | full

pub fn Scope.other(self) -> Scope {
  if self is :quick { :full } else { :quick }
}

pub data Plan { scope: Scope = :quick, fold: Fold = :neat, wanted: Wanted = [] }

// Packs or hangs all that's laid out, and may take in what dangles.
pub fn Hike.follow(edit self, plan: Plan) {
  claim fails == (old @ending is not none)

  // What's worn or lies on another square stays there. So does what's packed, in a quick plan.
  claim every kind: Kind {
    was = (old @kit).item(kind)
    if was.place is :worn
        or (old @kit).is_left_behind(kind)
        or (was.place is :packed(_, _) and plan.scope is :quick) {
      has_stayed(was, @kit.item(kind))
    } else if @ending is none {
      @kit.item(kind).place is :packed(_, _) | :dangling
    }
  }

  // A quick plan never leaves more dangling than a repack that she'd finish.
  claim if succeeds and plan.scope is :quick {
    is_no_worse_than((old self).after_repacking(plan.fold), @kit)
  }

  @refuse_if_over()
  if plan.scope is :full {
    packed = @kit.items.filter(item => item.place is :packed(_, _))
    @dig_for_each(packed.map(item => item.kind))
  }

  @pack_or_repack(plan.fold, plan.wanted)
  if @ending is not none { return }
  dangling = @kit.kinds_at(:dangling)
  if dangling.is_empty() { @note("It all goes in.") } else { @warn_of_dangling(dangling) }
}

// This plays a plan out on a copy, so the real walk's time, gear and luck are untouched.
pub fn Hike.after_following(self, plan: Plan) -> Hike {
  var after = copy self
  after.follow(plan) catch _ {}  // A walk that's over stays as it is.
  after
}

// Only what was laid out or dangling has moved.
spec fn only_moves_loose_things(before: Kit, after: Kit) -> Bool {
  every kind: Kind {
    before.is_laid_out(kind)
      or before.item(kind).place is :dangling
      or has_stayed(before.item(kind), after.item(kind))
  }
}

spec fn still_has_loose_things(before: Kit, after: Kit) -> Bool {
  every kind: Kind {
    if before.is_laid_out(kind) or before.item(kind).place is :dangling {
      after.is_laid_out(kind) or after.item(kind).place is :packed(_, _) | :dangling
    }
  }
}

spec fn has_stowed_loose_things(before: Kit, after: Kit) -> Bool {
  every kind: Kind {
    if before.is_laid_out(kind) or before.item(kind).place is :dangling {
      after.item(kind).place is :packed(_, _) | :dangling
    }
  }
}

// If things swell or shrink while she works, a plain repack may turn out better, so both are tried.
fn Hike.pack_or_repack(edit self, fold: Fold, wanted: Wanted) {
  claim succeeds and only_moves_loose_things(old @kit, @kit)
  claim if @ending is none { has_stowed_loose_things(old @kit, @kit) }
  claim is_no_worse_than((old self).after_repacking(fold), @kit)

  repacked = @after_repacking(fold)
  outcome = @pack_best_fit(fold, wanted)
  if repacked.ending is none
      and (outcome.hung_what_fit_before() or cells_dangling(repacked.kit) < cells_dangling(@kit)) {
    self = repacked
  }
}

spec fn is_no_worse_than(repacked: Hike, after: Kit) -> Bool {
  repacked.ending is not none or cells_dangling(after) <= cells_dangling(repacked.kit)
}

// Sizes may change with any minute, so she only ever makes the first move of a layout. If they
// don't, the rest of that layout still fits, and so the next one is as good.
fn Hike.pack_best_fit(edit self, fold: Fold, wanted: Wanted) -> Outcome {
  claim succeeds and only_moves_loose_things(old @kit, @kit)
  claim if @ending is none { has_stowed_loose_things(old @kit, @kit) }

  came_out = @kit.came_out

  // A thing that's too big now sways the layout, even if it has dried by its turn.
  needed_more_room = @kit.laid_out().any(kind => not @is_as_small_as_in(came_out, kind, fold))
  var outcome = Outcome { needed_more_room }
  while @ending is none {
    invariant only_moves_loose_things(old @kit, @kit) and still_has_loose_things(old @kit, @kit)

    layers = best_fit.layout(@kit, @loose_things(fold), wanted)
    next = layers.first() else break
    if @kit.item(next.kind).place is :dangling {
      @reach(next.kind)
    } else {
      if not @is_as_small_as_in(came_out, next.kind, fold) { outcome.needed_more_room = true }
      @pack(next.kind, next.aim) catch _ { panic("a layout only has moves that she can make") }
    }
  }

  left_over = @kit.laid_out()
  for done, kind in left_over {
    invariant @ending is not none or still_has_loose_things(old @kit, @kit)
    invariant @ending is not none
      or every other: Kind { @kit.is_laid_out(other) == left_over[done..].has(other) }

    if @ending is not none { break }
    if not @is_as_small_as_in(came_out, kind, fold) { outcome.needed_more_room = true }
    @hang(kind)
    outcome.hung.push(kind)
  }

  outcome
}

// Packing a thing that's laid out saves hanging it, and one that dangles has to be untied.
fn Hike.loose_things(self, fold: Fold) -> List<best_fit.Loose> {
  (@kit.laid_out() + @kit.kinds_at(:dangling)).map(kind => {
    own_fold = @possible_fold(kind, fold)
    handling = if @kit.is_laid_out(kind) { -minutes_to_hang } else { minutes_to_lay_out }
    best_fit.Loose {
      kind,
      fold: own_fold,
      extra_minutes: minutes_to_pack(kind, own_fold) + handling,
    }
  })
}
