// The moor, which is generated from a seed. The walk goes from its west edge to its east.
import random { Rng }
import ./square { Direction, Square }

part crossings, tarns, way_across

pub const width = 72
pub const height = 15

// `minutes` is the time that it takes to step onto a square, and is none where nobody can.
pub table Terrain | title: Str    | minutes: Int? {
  path            | "path"        | 14
  heather         | "heather"     | 22
  wood            | "wood"        | 18
  bog             | "bog"         | 34
  tops            | "high ground" | 26
  river           | "river"       | 26
  bridge          | "bridge"      | 14
  stile           | "stile"       | 16
  gate            | "gate"        | 14
  bothy           | "bothy"       | 14
  station         | "station"     | 14
  wall            | "wall"        | none
  tarn            | "tarn"        | none
}

pub type Moor { squares: List<Terrain>, pub readonly start: Square, pub readonly finish: Square }
  where squares.size == width * height

pub fn is_on_moor(square: Square) -> Bool { 0 <= square.x < width and 0 <= square.y < height }

pub fn Moor.at(self, square: Square) -> Terrain {
  require is_on_moor(square)

  @squares[square.y * width + square.x]
}

pub fn Moor.is_walkable(self, square: Square) -> Bool {
  // The claims about steps and about the way across all rest on this.
  claim result == (is_on_moor(square) and @at(square) is not :wall | :tarn)

  is_on_moor(square) and @at(square).minutes is not none
}

pub spec fn Moor.is_river(self, square: Square) -> Bool {
  is_on_moor(square) and @at(square) is :river
}

pub fn Moor.set(edit self, square: Square, terrain: Terrain) {
  require is_on_moor(square)
  claim @at(square) == terrain
  claim every other: Square {
    if is_on_moor(other) and other != square { @at(other) == (old self).at(other) }
  }

  @squares[square.y * width + square.x] = terrain
}

// A wall or a river crosses the whole moor once in each leg of the walk, at the leg's east end.
const leg = 8
const legs = width / leg

pub fn generate(edit rng: Rng) -> Moor {
  claim result.has_way_across()
  claim result.at(result.start) is :station and result.at(result.finish) is :station

  var moor = rough_moor(edit rng)
  moor.drain_tarns()
  moor
}

// The trail and the ways to the bothies are cut last, so nothing can block them. But the trail
// fords the rivers, and tarns may cut off a bridge.
fn rough_moor(edit rng: Rng) -> Moor {
  claim result.has_way_but_for_tarns(result.finish)
  claim result.at(result.start) is :station and result.at(result.finish) is :station

  trail = trail_rows(edit rng)
  var moor = Moor {
    squares: open_country(edit rng),
    start: Square { x: 0, y: trail[0] },
    finish: Square { x: width - 1, y: trail[width - 1] },
  }

  var are_rivers = List.filled_by(legs - 1, index => index < 3)
  rng.shuffle(edit are_rivers)
  spec var crossings = List<Int>()
  for index, is_river in are_rivers {
    invariant crossings.size == index and moor.has_crossings(crossings)

    x = (index + 1) * leg
    crossing = row_away_from(trail[x], edit rng)
    spec crossings = crossings + [crossing]
    if is_river {
      moor.add_river(x, crossing, edit rng)
    } else {
      moor.add_wall(x, crossing, edit rng)
    }
  }

  moor.add_trail(trail, edit rng)
  for index in 1..legs - 1 by 2 {
    invariant moor.has_crossings(crossings)

    x = index * leg + leg / 2
    moor.add_bothy(Square { x, y: row_away_from(trail[x], edit rng) }, trail[x])
  }

  moor.set(moor.start, :station)
  moor.set(moor.finish, :station)

  proof crossings_lead_to(moor, crossings, moor.finish)
  moor
}

// The row in which the trail leaves each column. It runs straight near walls and rivers.
fn trail_rows(edit rng: Rng) -> List<Int> {
  claim result.size == width

  var rows = List<Int>(), y = height / 2, goal = y
  for x in 0..width {
    if x % leg == 0 { goal = rng.between(1, height - 2) }
    if 2 <= x % leg <= 6 { y += (goal - y).sign() * min((goal - y).abs(), rng.below(3)) }
    rows.push(y)
  }

  rows
}

// A row that's a real detour from this one.
fn row_away_from(y: Int, edit rng: Rng) -> Int {
  claim 0 <= result < height

  rows = List.filled_by(height, row => Int(row)).filter(row => 2 <= (row - y).abs() <= 4)
  rng.choice(rows) else panic("the moor is higher than a detour")
}

fn open_country(edit rng: Rng) -> List<Terrain> {
  claim every terrain in result { terrain is not :wall | :river }

  altitudes = noise(edit rng, 5)
  trees = noise(edit rng, 4)
  List.filled_by(width * height, index => vegetation(altitudes[index], trees[index]))
}

table vegetation(altitude: Int, trees: Int) -> Terrain {
  0..=15   | _        => :tarn
  68..=100 | _        => :tops
  _        | 62..=100 => :wood
  16..=33  | _        => :bog
  _        | _        => :heather
}

// A number from 0 to 100 for each square, in smooth bumps that are about `spacing` squares apart.
fn noise(edit rng: Rng, spacing: Int) -> List<Int> {
  stride = width / spacing + 2
  posts = List.filled_by(stride * (height / spacing + 2), _ => rng.below(95))
  List.filled_by(width * height, index => {
    (x, y) = (index % width, index / width)
    post = y / spacing * stride + x / spacing
    (east, south) = (x % spacing, y % spacing)
    upper = posts[post] * (spacing - east) + posts[post + 1] * east
    lower = posts[post + stride] * (spacing - east) + posts[post + stride + 1] * east
    (upper * (spacing - south) + lower * south) / (spacing * spacing) + rng.below(7)
  })
}

fn Moor.add_wall(edit self, x: Int, gate_row: Int, edit rng: Rng) {
  claim leaves_crossing(old self, self, x, gate_row)

  for y in 0..height { @set(Square { x, y }, :wall) }
  @set(Square { x, y: rng.below(3) }, :stile)
  @set(Square { x, y: height - 1 - rng.below(3) }, :stile)
  @add_crossing(Square { x, y: gate_row }, :gate)
}

fn Moor.add_river(edit self, middle: Int, bridge_row: Int, edit rng: Rng) {
  claim leaves_crossing(old self, self, middle, bridge_row)

  var x = middle
  for y in 0..height {
    @set(Square { x, y }, :river)
    if y == bridge_row {
      @add_crossing(Square { x, y }, :bridge)
    } else if rng.chance(0.5) {
      x = if x == middle { middle + 2 * rng.below(2) - 1 } else { middle }
      @set(Square { x, y }, :river)
    }
  }
}

fn Moor.add_crossing(edit self, square: Square, crossing: Terrain) {
  @set(square, crossing)
  @set(square.toward(:west), :path)
  @set(square.toward(:east), :path)
}

// The trail peters out here and there, which leaves the walker to find it again.
fn Moor.add_trail(edit self, rows: [Int], edit rng: Rng) {
  claim adds_no_wall_or_river(old self, self)

  var is_faint = false
  for x, y in rows {
    if x > 4 and rng.chance(if is_faint { 0.3 } else { 0.2 }) { is_faint = not is_faint }
    from = rows[max(x - 1, 0)]
    for row in min(from, y)..max(from, y) + 1 { @lay_trail(Square { x, y: row }, is_faint) }
  }
}

fn Moor.add_bothy(edit self, bothy: Square, trail_row: Int) {
  claim adds_no_wall_or_river(old self, self)

  for y in min(bothy.y, trail_row)..=max(bothy.y, trail_row) {
    @lay_trail(Square { x: bothy.x, y }, false)
  }

  @set(bothy, :bothy)
}

// Takes the trail over one square. Where it's faint, open ground stays as it is.
fn Moor.lay_trail(edit self, square: Square, is_faint: Bool) {
  claim adds_no_wall_or_river(old self, self)

  match @at(square) {
    :wall => @set(square, :stile)
    :tarn => @set(square, :bog)
    :heather | :bog | :tops => if not is_faint { @set(square, :path) }
    :path | :wood | :river | :bridge | :stile | :gate | :bothy | :station => {}
  }
}
