// Opens the way across on a moor whose tarns cut it off, by turning as few as it can to bog.
part of moor

// Whether this square is always open, or is a tarn, which could become bog.
fn Moor.is_open_or_tarn(self, square: Square) -> Bool {
  is_on_moor(square) and @at(square) is not :wall | :river
}

fn Moor.is_tarn(self, square: Square) -> Bool { is_on_moor(square) and @at(square) is :tarn }

// It would be open at any hour, if its tarns were bog.
spec fn Moor.is_way_but_for_tarns(self, way: [Square], to: Square) -> Bool {
  is_way(way, @start, to) and every square in way { @is_open_or_tarn(square) }
}

spec fn Moor.tarns_on(self, way: [Square]) -> Int { way.count(square => @is_tarn(square)) }

spec fn Moor.has_way_but_for_tarns(self, square: Square) -> Bool {
  any way: [Square] { @is_way_but_for_tarns(way, square) }
}

// Turns as few tarn squares to bog as will leave a way across.
fn Moor.drain_tarns(edit self) {
  proved require @has_way_but_for_tarns(@finish)
  claim @has_way_across()

  // A moor that has a way keeps all its land, and any other only loses tarns to bog.
  claim if (old self).has_way_across() { identical(self, old self) }
  claim only_tarns_are_now_bog(old self, self)

  way = @way_with_fewest_tarns()

  // If some way has no tarns on it, then neither has this one.
  prove every open: [Square] {
    if is_way(open, @start, @finish) and (every square in open { @is_always_open(square) }) {
      every square in way { not @is_tarn(square) }
    }
  } by {
    prove @is_way_but_for_tarns(open, @finish) and @tarns_on(open) == 0
    prove @tarns_on(way) == 0
  }

  for done, square in way {
    invariant only_tarns_are_now_bog(old self, self)
    invariant every i in 0..done { @is_always_open(way[i]) }
    invariant if (old self).has_way_across() { identical(self, old self) }

    if @is_tarn(square) { @set(square, :bog) }
  }

  prove is_way(way, @start, @finish) and every square in way { @is_always_open(square) }
}

spec fn only_tarns_are_now_bog(before: Moor, after: Moor) -> Bool {
  every square: Square {
    if is_on_moor(square) and after.at(square) != before.at(square) {
      before.at(square) is :tarn and after.at(square) is :bog
    }
  }
}

// The best way so far to a square, and how many tarns are on it.
data Best { way: List<Square>, tarns: Int }

// Spreads out from the start, keeping the best way so far to each square.
fn Moor.way_with_fewest_tarns(self) -> List<Square> {
  proved require @has_way_but_for_tarns(@finish)
  claim @is_way_but_for_tarns(result, @finish)
  claim every other: [Square] {
    if @is_way_but_for_tarns(other, @finish) { @tarns_on(result) <= @tarns_on(other) }
  }

  var best = Map.of_pairs([(@start, Best { way: [@start], tarns: Int(@is_tarn(@start)) })])
  var waiting = Deque.of([@start])
  while waiting.pop_front() is some(square) {
    invariant @are_true_ways(best) and every each in waiting { best.has(each) }
    invariant every each, _ in best { waiting.has(each) or @is_settled(best, each) }

    here = copy best[square]
    for done, direction in Direction.all {
      invariant @are_true_ways(best) and every each in waiting { best.has(each) }
      invariant every each, _ in best {
        each == square or waiting.has(each) or @is_settled(best, each)
      }

      invariant best.get(square) == here
      invariant every tried in Direction.all[..done] { @is_tried(best, square, tried) }

      next = square.toward(direction)
      tarns = here.tarns + Int(@is_tarn(next))
      if @is_open_or_tarn(next) and (best.get(next) is not some(known) or tarns < known.tarns) {
        best[next] = Best { way: here.way + [next], tarns }
        waiting.push_back(next)
      }
    }
  }

  // No step improves on any square's way now, so no whole way can.
  prove every other: [Square] {
    if @is_way_but_for_tarns(other, @finish) {
      best.has(@finish) and best[@finish].tarns <= @tarns_on(other)
    }
  } by {
    settled_ways_are_best(self, best, other, @finish)
  }

  // The search can't have missed the far station, so the claims don't rest on a panic here.
  prove best.has(@finish)
  best[@finish].way
}

spec fn Moor.are_true_ways(self, best: Map<Square, Best>) -> Bool {
  best.get(@start) is some(first)
    and first.tarns <= Int(@is_tarn(@start))
    and every to, found in best {
      @is_way_but_for_tarns(found.way, to) and found.tarns == @tarns_on(found.way)
    }
}

// A step this way wouldn't give the next square a better way than it has.
spec fn Moor.is_tried(self, best: Map<Square, Best>, from: Square, direction: Direction) -> Bool {
  to = from.toward(direction)
  not @is_open_or_tarn(to)
    or (best.get(from) is some(here)
      and best.get(to) is some(onward)
      and onward.tarns <= here.tarns + Int(@is_tarn(to)))
}

spec fn Moor.is_settled(self, best: Map<Square, Best>, square: Square) -> Bool {
  every direction: Direction { @is_tried(best, square, direction) }
}

proof fn settled_ways_are_best(moor: Moor, best: Map<Square, Best>, other: [Square], to: Square) {
  require moor.are_true_ways(best) and every square, _ in best { moor.is_settled(best, square) }
  require moor.is_way_but_for_tarns(other, to)
  decreases other.size
  claim best.get(to) is some(found) and found.tarns <= moor.tarns_on(other)

  if other.size > 1 {
    settled_ways_are_best(moor, best, other[..other.size - 1], other[other.size - 2])
  }
}
