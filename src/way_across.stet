// The rule that there's a way from station to station that never enters a river. crossings.stet
// shows that only tarns can block it, and tarns.stet turns those to bog.
part of moor

// Whether she may step onto this square at any hour, whatever the rivers are doing.
pub spec fn Moor.is_always_open(self, square: Square) -> Bool {
  @is_walkable(square) and not @is_river(square)
}

// She can walk from one station to the other without wading or waiting.
pub spec fn Moor.has_way_across(self) -> Bool {
  any way: [Square] {
    is_way(way, @start, @finish) and every square in way { @is_always_open(square) }
  }
}

// A way is a list of squares, each of which is one step from the one before.
spec fn is_way(way: [Square], from: Square, to: Square) -> Bool {
  way.size > 0 and way[0] == from and way[way.size - 1] == to and every i in 1..way.size {
    any direction in Direction.all { way[i] == way[i - 1].toward(direction) }
  }
}
