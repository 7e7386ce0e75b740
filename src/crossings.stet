// Proves that the walls and rivers that moor.stet lays always leave a way, so only tarns can block
// it. None of this runs.
part of moor

// A new tarn is allowed, since `drain_tarns` deals with those afterward.
spec fn adds_no_wall_or_river(before: Moor, after: Moor) -> Bool {
  every square: Square {
    if before.is_open_or_tarn(square) { after.is_open_or_tarn(square) }
  }
}

// Any new wall or river is within a square of column `x`, and none is in `row`.
spec fn leaves_crossing(before: Moor, after: Moor, x: Int, row: Int) -> Bool {
  every square: Square {
    if before.is_open_or_tarn(square) and ((square.x - x).abs() > 1 or square.y == row) {
      after.is_open_or_tarn(square)
    }
  }
}

// The row of the gate or the bridge, if this column is within a square of the end of a leg.
spec fn crossing_at(crossings: [Int], x: Int) -> Int? {
  if (x + 1) % leg <= 2 { crossings.get((x + 1) / leg - 1) } else { none }
}

// It's in the middle of a leg, or in line with the crossing at its end.
spec fn is_kept_clear(crossings: [Int], square: Square) -> Bool {
  is_on_moor(square) and (crossing_at(crossings, square.x) is not some(row) or row == square.y)
}

spec fn Moor.has_crossings(self, crossings: [Int]) -> Bool {
  (every row in crossings { 0 <= row < height }) and every square: Square {
    if is_kept_clear(crossings, square) { @is_open_or_tarn(square) }
  }
}

// A list can't grow for ever, so the proof has to count a way's steps in order to add one.
spec fn Moor.has_short_way_but_for_tarns(self, to: Square, steps: Int) -> Bool {
  any way: [Square] { way.size <= steps + 1 and @is_way_but_for_tarns(way, to) }
}

// She comes into each column from the west, by a crossing if need be, and then goes north or south.
proof fn crossings_lead_to(moor: Moor, crossings: [Int], square: Square) {
  require moor.has_crossings(crossings) and is_kept_clear(crossings, square)
  require moor.start.x == 0 and is_on_moor(moor.start)

  spec entry = if square.x == 0 {
    moor.start.y
  } else {
    crossing_at(crossings, square.x - 1) else square.y
  }

  spec steps = square.x * height + (square.y - entry).abs()

  decreases steps

  claim moor.has_short_way_but_for_tarns(square, steps)

  if square == moor.start {
    way_leads_to(moor, [square], square, steps)
    return
  }

  heading = if square.y == entry {
    Direction.east
  } else if square.y < entry {
    :north
  } else {
    :south
  }

  from = Square { x: square.x - heading.dx, y: square.y - heading.dy }
  crossings_lead_to(moor, crossings, from)
  prove every way: [Square] {
    if way.size <= steps and moor.is_way_but_for_tarns(way, from) {
      moor.has_short_way_but_for_tarns(square, steps)
    }
  } by {
    way_leads_to(moor, way + [square], square, steps)
  }
}

proof fn way_leads_to(moor: Moor, way: [Square], to: Square, steps: Int) {
  require moor.is_way_but_for_tarns(way, to) and way.size <= steps + 1 <= Size.max_items()
  claim moor.has_short_way_but_for_tarns(to, steps)
}
