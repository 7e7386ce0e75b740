// Taking things out and putting them back one at a time, which all takes time in the weather.
part of hike

const minutes_to_lay_out = 2
const minutes_to_hang = 1
pub const minutes_to_wait = 30

// The minutes that it takes to get a thing onto the ground.
pub fn Hike.minutes_to_reach(self, kind: Kind) -> Int {
  if @kit.is_laid_out(kind) { 0 } else { minutes_to_lay_out * (@kit.in_the_way(kind).size + 1) }
}

// All that covered the thing is now on the ground beside her.
spec fn is_dug_out(before: Kit, after: Kit, kind: Kind) -> Bool {
  every item in before.items {
    if kit.is_above(item, before.item(kind)) { after.is_laid_out(item.kind) }
  }
}

// The thing is on the ground too, and so is all that was listed as in its way.
spec fn is_reached(before: Kit, after: Kit, kind: Kind) -> Bool {
  after.is_laid_out(kind)
    and is_dug_out(before, after, kind)
    and every other in before.in_the_way(kind) { after.is_laid_out(other) }
}

// Only the thing and what was in its way have moved, and they're laid out.
spec fn only_lays_out_for(before: Kit, after: Kit, kind: Kind) -> Bool {
  every other: Kind {
    has_stayed(before.item(other), after.item(other))
      or (after.is_laid_out(other) and (other == kind or before.in_the_way(kind).has(other)))
  }
}

// Apart from the thing itself, only what was in its way has moved, and that's laid out.
spec fn only_digs_for(before: Kit, after: Kit, kind: Kind) -> Bool {
  every other: Kind {
    other == kind
      or has_stayed(before.item(other), after.item(other))
      or (after.is_laid_out(other) and before.in_the_way(kind).has(other))
  }
}

// Lays a thing out, after laying out everything that's in its way.
pub fn Hike.reach(edit self, kind: Kind) {
  claim fails == (old @ending is not none or (old @kit).is_left_behind(kind))
  claim if succeeds and @ending is none { is_reached(old @kit, @kit, kind) }
  claim only_lays_out_for(old @kit, @kit, kind)
  claim if (old @kit).is_laid_out(kind) { nothing_has_moved(old @kit, @kit) }

  @refuse_if_over()
  if @kit.is_left_behind(kind) { fail Refusal.left_behind }
  @dig_for(kind)
}

// Empties the pack and its straps.
pub fn Hike.lay_out_everything(edit self) {
  @refuse_if_over()
  carried = @kit.items.filter(item => item.place is :packed(_, _) | :dangling)
  @dig_for_each(carried.map(item => item.kind))
}

// Lays out whatever is wet, so that it can dry.
pub fn Hike.lay_out_wet_things(edit self) {
  @refuse_if_over()
  wet = @kit.items.filter(item => item.wetness() is not :dry and item.place is not :lying(_))
  if wet.is_empty() { fail Refusal.nothing_wet }
  @dig_for_each(wet.map(item => item.kind))
}

fn Hike.dig_for_each(edit self, kinds: [Kind]) {
  proved require every kind in kinds { not @kit.is_left_behind(kind) }

  // Apart from the things themselves, only what was packed can have been in their way.
  claim every kind: Kind {
    has_stayed((old @kit).item(kind), @kit.item(kind))
      or (@kit.is_laid_out(kind)
        and (kinds.has(kind) or (old @kit).item(kind).place is :packed(_, _)))
  }

  for kind in kinds { @dig_for(kind) }
}

fn Hike.dig_for(edit self, buried: Kind) {
  proved require not @kit.is_left_behind(buried)
  claim if @ending is none { is_reached(old @kit, @kit, buried) }
  claim only_lays_out_for(old @kit, @kit, buried)

  order = @kit.in_the_way(buried) + [buried]

  // When a thing's turn comes, all that covered it is already laid out.
  prove @kit.can_come_out(order)
  prove every kind in order { not @kit.is_left_behind(kind) }
  for done, next in order {
    invariant every kind: Kind {
      if order[..done].has(kind) {
        @kit.is_laid_out(kind)
      } else {
        has_stayed((old @kit).item(kind), @kit.item(kind))
      }
    }

    if @ending is not none { return }
    if @kit.is_laid_out(next) { continue }
    prove (old @kit).has_all_above(order[..done], next)
    @put_down(next)
    @spend(minutes_to_lay_out, :busy)
  }
}

// Every caller has to prove that the thing can come out.
fn Hike.put_down(edit self, kind: Kind) {
  proved require not kit.has_anything_above(@kit, @kit.item(kind)) and not @kit.is_left_behind(kind)
  claim @kit.is_laid_out(kind)
  claim every other: Kind { other == kind or @kit.item(other) == (old @kit).item(other) }

  is_out = @kit.lay_out(kind)

  // So the panic can't be reached.
  prove is_out
  if not is_out { panic("everything above it was laid out first") }
}

// Hard things don't fold, and numb fingers can only stuff things in.
pub fn Hike.possible_fold(self, kind: Kind, fold: Fold) -> Fold {
  if not kind.is_soft() { :neat } else if @body.is_numb() { :hasty } else { fold }
}

pub fn minutes_to_pack(kind: Kind, fold: Fold) -> Int {
  if kind.is_soft() and fold is :neat { 2 + kind.cells } else { 1 }
}

// The thing goes in first, so that it's the size that the player saw. The rest then lie out for as
// long as it took.
pub fn Hike.pack(edit self, kind: Kind, aim: Aim) {
  claim succeeds
    == (old @ending is none
      and (old @kit).is_laid_out(kind)
      and not (aim.fold is :neat and kind.is_soft() and (old @body).is_numb())
      and (old @kit).settled(kind, aim).is_inside())
  claim if succeeds { @kit.item(kind) == (old @kit).settled(kind, aim) }
  claim @kit.item(kind).water == (old @kit).item(kind).water
  claim only_moves(old @kit, @kit, kind)

  @refuse_if_over()
  if not @kit.is_laid_out(kind) { fail Refusal.not_laid_out }
  if aim.fold is :neat and @possible_fold(kind, :neat) is :hasty { fail Refusal.numb }
  if not @kit.pack(kind, aim) { fail Refusal.no_room }
  if kind is :tent { @is_tent_up = false }
  @spend(minutes_to_pack(kind, aim.fold), :busy)
}

// Ties a thing to the outside of the pack, reaching it first if need be.
pub fn Hike.hang(edit self, kind: Kind) {
  claim fails
    == (old @ending is not none
      or (old @kit).item(kind).place is :dangling
      or (old @kit).is_left_behind(kind))
  claim if succeeds and @ending is none { @kit.item(kind).place is :dangling }
  claim if (old @kit).is_laid_out(kind) { only_moves(old @kit, @kit, kind) }
  claim only_digs_for(old @kit, @kit, kind)

  @refuse_if_over()
  if @kit.item(kind).place is :dangling { fail Refusal.already_dangling }
  @reach(kind)
  if @ending is not none { return }
  @kit.hang(kind)
  if kind is :tent { @is_tent_up = false }
  @spend(minutes_to_hang, :busy)
}

pub fn Hike.wait(edit self) {
  claim nothing_has_moved(old @kit, @kit)

  @refuse_if_over()
  @spend(minutes_to_wait, :resting)
}
