// What happens to things that dangle outside the pack.
part of hike

// The chance in percent that each dangling thing catches, as she pushes on out of a square.
table snag_chance(terrain: Terrain) -> Int {
  :wood  => 20
  :stile => 55
  else   => 0
}

// The chance in percent that a thing which catches is pulled off, without her feeling it.
const tear_chance = 30
const minutes_to_untangle = 6
const minutes_to_miss = 60
const splash = 500

// A thing that has fallen, and the time at which she'll notice.
data Loss { kind: Kind, missed_at: Int }

// Whether it has fallen off, and she doesn't know yet.
pub fn Hike.is_unmissed(self, kind: Kind) -> Bool { @losses.any(loss => loss.kind == kind) }

// Nothing has moved, except that what dangled in a wood or on a stile may now be lying there.
spec fn only_snags_have_fallen(before: Hike, after: Kit) -> Bool {
  every kind: Kind {
    (was, now) = (before.kit.item(kind), after.item(kind))
    has_stayed(was, now)
      or (was.place is :dangling
        and now.place == :lying(before.kit.here)
        and moor.is_on_moor(before.kit.here)
        and before.moor.at(before.kit.here) is :wood | :stile)
  }
}

// Returns the minutes that she loses.
fn Hike.snag(edit self) -> Int {
  proved require @ending is none
  claim only_snags_have_fallen(old self, @kit) and moor.is_on_moor(@kit.here)

  terrain = @moor.at(@kit.here)
  var delay = 0
  for kind in @kit.kinds_at(:dangling) {
    // The prover finds these by itself, but slowly.
    invariant @kit.here == old @kit.here and only_snags_have_fallen(old self, @kit)

    prove (old @kit).item(kind).place is :dangling

    if @rng.below(100) >= snag_chance(terrain) { continue }
    if @rng.below(100) < tear_chance {
      @put_down(kind)
      @losses.push(Loss { kind, missed_at: @time + minutes_to_miss })
    } else {
      @warn(
        "She unsnags the {kind.title} from {if terrain is :wood { "a branch" } else { "the stile" }}."
      )
      delay += minutes_to_untangle
    }
  }

  delay
}

fn Hike.splash_dangling(edit self) {
  proved require @ending is none
  claim nothing_has_moved(old @kit, @kit)

  for kind in @kit.kinds_at(:dangling).filter(kind => kind.is_soft()) {
    @kit.wet(kind, splash)
    @warn("The river splashes the {kind.title}.")
  }
}

fn Hike.notice_losses(edit self) {
  proved require @ending is none

  for loss in replace(edit @losses, []) {
    if @kit.is_laid_out(loss.kind) {
      @note("There on the ground: the {loss.kind.title}!")
    } else if @time >= loss.missed_at {
      @warn("The pack feels light. She has lost the {loss.kind.title} back there!")
    } else {
      @losses.push(loss)
    }
  }
}
