// Proves that the walls and rivers that moor.stet lays always leave a way, so only tarns can block
// it. None of this runs.
part of moor

// Nothing has become wall or river.
spec fn blocks_nothing(before: Moor, after: Moor) -> Bool {
  every square: Square {
    if before.is_clearable(square) { after.is_clearable(square) }
  }
}

// Any new wall or river is within a square of column `x`, and none is in `row`.
spec fn leaves_crossing(before: Moor, after: Moor, x: Int, row: Int) -> Bool {
  every square: Square {
    if before.is_clearable(square) and ((square.x - x).abs() > 1 or square.y == row) {
      after.is_clearable(square)
    }
  }
}

// The row of the gate or the bridge, if this column is within a square of the end of a leg.
spec fn crossing_at(crossings: [Int], x: Int) -> Int? {
  if (x + 1) % leg <= 2 { crossings.get((x + 1) / leg - 1) } else { none }
}

// It's in the middle of a leg, or in line with the crossing at its end.
spec fn is_kept_clear(crossings: [Int], square: Square) -> Bool {
  is_on_moor(square) and (crossing_at(crossings, square.x) is not some(row) or row == square.y)
}

spec fn Moor.has_crossings(self, crossings: [Int]) -> Bool {
  (every row in crossings { 0 <= row < height }) and every square: Square {
    if is_kept_clear(crossings, square) { @is_clearable(square) }
  }
}

// She comes into each column from the west, by a crossing if need be, and then goes north or south.
proof fn crossings_lead_to(moor: Moor, crossings: [Int], square: Square) {
  require moor.has_crossings(crossings) and is_kept_clear(crossings, square)
  require moor.start.x == 0 and is_on_moor(moor.start)

  spec entry = if square.x == 0 {
    moor.start.y
  } else {
    crossing_at(crossings, square.x - 1) else square.y
  }

  decreases square.x * height + (square.y - entry).abs()

  claim moor.can_clear_way_to(square)

  if square == moor.start {
    way_leads_to(moor, AnyWay { squares: [square] }, square)
    return
  }

  heading = if square.y == entry {
    Direction.east
  } else if square.y < entry {
    :north
  } else {
    :south
  }

  from = Square { x: square.x - heading.dx, y: square.y - heading.dy }
  crossings_lead_to(moor, crossings, from)
  prove every way: AnyWay {
    if moor.is_clearable_way(way.squares, from) { moor.can_clear_way_to(square) }
  } by {
    way_leads_to(moor, AnyWay { squares: way.squares + [square] }, square)
  }
}

proof fn way_leads_to(moor: Moor, way: AnyWay, to: Square) {
  require moor.is_clearable_way(way.squares, to)
  claim moor.can_clear_way_to(to)
}
