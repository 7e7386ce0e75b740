// The way from station to station that never enters a river, which may need some tarn cleared.
part of moor

// Whether she may step onto this square at any hour, whatever the rivers are doing.
pub spec fn Moor.is_always_open(self, square: Square) -> Bool {
  @is_walkable(square) and not @is_river(square)
}

// She can walk from one station to the other without wading or waiting.
pub spec fn Moor.has_way_across(self) -> Bool {
  any way: List<Square> {
    is_way(way, @start, @finish) and every square in way { @is_always_open(square) }
  }
}

// Each square is one step from the one before.
spec fn is_way(way: [Square], from: Square, to: Square) -> Bool {
  way.size > 0 and way[0] == from and way[way.size - 1] == to and every i in 1..way.size {
    any direction in Direction.all { way[i] == way[i - 1].toward(direction) }
  }
}

// Whether this square is always open, or is a tarn, which could become bog.
fn Moor.is_clearable(self, square: Square) -> Bool {
  is_on_moor(square) and @at(square) is not :wall | :river
}

fn Moor.is_tarn(self, square: Square) -> Bool { is_on_moor(square) and @at(square) is :tarn }

spec fn Moor.is_clearable_way(self, way: [Square], to: Square) -> Bool {
  is_way(way, @start, to) and every square in way { @is_clearable(square) }
}

spec fn Moor.tarns_on(self, way: [Square]) -> Int { way.count(square => @is_tarn(square)) }

// Unlike a plain List, this has no limit on its size, so a proof can always add a step to it.
spec data AnyWay { squares: List<Square> }

spec fn Moor.can_clear_way_to(self, square: Square) -> Bool {
  any way: AnyWay { @is_clearable_way(way.squares, square) }
}

// Turns as few tarn squares to bog as it can.
fn Moor.clear_way_across(edit self) {
  proved require @can_clear_way_to(@finish)
  claim @has_way_across()

  // A moor that has a way keeps all its land, and any other only loses tarns to bog.
  claim if (old self).has_way_across() { identical(self, old self) }
  claim only_tarns_are_now_bog(old self, self)

  way = @way_with_fewest_tarns()

  // If some way has no tarns on it, then neither has this one.
  prove every open: List<Square> {
    if is_way(open, @start, @finish) and (every square in open { @is_always_open(square) }) {
      every square in way { not @is_tarn(square) }
    }
  } by {
    prove @is_clearable_way(open, @finish) and @tarns_on(open) == 0
    prove @tarns_on(way) == 0
  }

  for done, square in way {
    invariant only_tarns_are_now_bog(old self, self)
    invariant every i in 0..done { @is_always_open(way[i]) }
    invariant if (old self).has_way_across() { identical(self, old self) }

    if @is_tarn(square) { @set(square, :bog) }
  }

  prove is_way(way, @start, @finish) and every square in way { @is_always_open(square) }
}

spec fn only_tarns_are_now_bog(before: Moor, after: Moor) -> Bool {
  every square: Square {
    if is_on_moor(square) and after.at(square) != before.at(square) {
      before.at(square) is :tarn and after.at(square) is :bog
    }
  }
}

data Way { squares: List<Square>, tarns: Int }

// Spreads out from the start, keeping the best way so far to each square.
fn Moor.way_with_fewest_tarns(self) -> List<Square> {
  proved require @can_clear_way_to(@finish)
  claim @is_clearable_way(result, @finish)
  claim every other: List<Square> {
    if @is_clearable_way(other, @finish) { @tarns_on(result) <= @tarns_on(other) }
  }

  var best = Map.of_pairs([(@start, Way { squares: [@start], tarns: Int(@is_tarn(@start)) })])
  var waiting = Deque.of([@start])
  while waiting.pop_front() is some(square) {
    invariant @are_true_ways(best) and every each in waiting { best.has(each) }
    invariant every each, _ in best { waiting.has(each) or @is_settled(best, each) }

    way = copy best[square]
    for done, direction in Direction.all {
      invariant @are_true_ways(best) and every each in waiting { best.has(each) }
      invariant every each, _ in best {
        each == square or waiting.has(each) or @is_settled(best, each)
      }

      invariant best.get(square) == way
      invariant every tried in Direction.all[..done] { @is_tried(best, square, tried) }

      next = square.toward(direction)
      tarns = way.tarns + Int(@is_tarn(next))
      if @is_clearable(next) and (best.get(next) is not some(known) or tarns < known.tarns) {
        best[next] = Way { squares: way.squares + [next], tarns }
        waiting.push_back(next)
      }
    }
  }

  // No step improves on any square's way now, so no whole way can.
  prove every other: List<Square> {
    if @is_clearable_way(other, @finish) {
      best.has(@finish) and best[@finish].tarns <= @tarns_on(other)
    }
  } by {
    settled_ways_are_best(self, best, other, @finish)
  }

  // The search can't have missed the far station, so the claims don't rest on a panic here.
  prove every other: AnyWay {
    if @is_clearable_way(other.squares, @finish) { best.has(@finish) }
  } by {
    settled_ways_are_best(self, best, other.squares, @finish)
  }

  prove best.has(@finish)
  best[@finish].squares
}

spec fn Moor.are_true_ways(self, best: Map<Square, Way>) -> Bool {
  best.get(@start) is some(first)
    and first.tarns <= Int(@is_tarn(@start))
    and every to, way in best {
      @is_clearable_way(way.squares, to) and way.tarns == @tarns_on(way.squares)
    }
}

// A step this way wouldn't give the next square a better way than it has.
spec fn Moor.is_tried(self, best: Map<Square, Way>, from: Square, direction: Direction) -> Bool {
  to = from.toward(direction)
  not @is_clearable(to)
    or (best.get(from) is some(way)
      and best.get(to) is some(onward)
      and onward.tarns <= way.tarns + Int(@is_tarn(to)))
}

spec fn Moor.is_settled(self, best: Map<Square, Way>, square: Square) -> Bool {
  every direction: Direction { @is_tried(best, square, direction) }
}

proof fn settled_ways_are_best(moor: Moor, best: Map<Square, Way>, other: [Square], to: Square) {
  require moor.are_true_ways(best) and every square, _ in best { moor.is_settled(best, square) }
  require moor.is_clearable_way(other, to)
  decreases other.size
  claim best.get(to) is some(way) and way.tarns <= moor.tarns_on(other)

  if other.size > 1 {
    settled_ways_are_best(moor, best, other[..other.size - 1], other[other.size - 2])
  }
}

// The rest of this file shows that tarns are all that can block the way.

// Nothing has become wall or river.
spec fn blocks_nothing(before: Moor, after: Moor) -> Bool {
  every square: Square {
    if before.is_clearable(square) { after.is_clearable(square) }
  }
}

// Any new wall or river is within a square of column `x`, and none is in `row`.
spec fn leaves_crossing(before: Moor, after: Moor, x: Int, row: Int) -> Bool {
  every square: Square {
    if before.is_clearable(square) and ((square.x - x).abs() > 1 or square.y == row) {
      after.is_clearable(square)
    }
  }
}

// The row of the gate or the bridge, if this column is within a square of the end of a leg.
spec fn crossing_at(crossings: [Int], x: Int) -> Int? {
  if (x + 1) % leg <= 2 { crossings.get((x + 1) / leg - 1) } else { none }
}

// It's in the middle of a leg, or in line with the crossing at its end.
spec fn is_kept_clear(crossings: [Int], square: Square) -> Bool {
  is_on_moor(square) and (crossing_at(crossings, square.x) is not some(row) or row == square.y)
}

spec fn Moor.has_crossings(self, crossings: [Int]) -> Bool {
  (every row in crossings { 0 <= row < height }) and every square: Square {
    if is_kept_clear(crossings, square) { @is_clearable(square) }
  }
}

// She comes into each column from the west, by a crossing if need be, and then goes north or south.
proof fn crossings_lead_to(moor: Moor, crossings: [Int], square: Square) {
  require moor.has_crossings(crossings) and is_kept_clear(crossings, square)
  require moor.start.x == 0 and is_on_moor(moor.start)

  spec entry = if square.x == 0 {
    moor.start.y
  } else {
    crossing_at(crossings, square.x - 1) else square.y
  }

  decreases square.x * height + (square.y - entry).abs()

  claim moor.can_clear_way_to(square)

  if square == moor.start {
    way_leads_to(moor, AnyWay { squares: [square] }, square)
    return
  }

  heading = if square.y == entry {
    Direction.east
  } else if square.y < entry {
    :north
  } else {
    :south
  }

  from = Square { x: square.x - heading.dx, y: square.y - heading.dy }
  crossings_lead_to(moor, crossings, from)
  prove every way: AnyWay {
    if moor.is_clearable_way(way.squares, from) { moor.can_clear_way_to(square) }
  } by {
    way_leads_to(moor, AnyWay { squares: way.squares + [square] }, square)
  }
}

proof fn way_leads_to(moor: Moor, way: AnyWay, to: Square) {
  require moor.is_clearable_way(way.squares, to)
  claim moor.can_clear_way_to(to)
}
