// Finds the best way to add things to the pack, at the sizes that they have now.
//
// It fits them like a flat jigsaw, and ignores gravity. No shape has a gap within a column, so any
// such fit can be packed from the bottom up, and each thing then rests where it was put or lower.
import ./gear { Cell, Fold, Kind, Wanted }
import ./kit { Aim, Kit, Layer }

// A thing that could go in, and how much longer that would take than leaving it outside.
pub data Loose { kind: Kind, fold: Fold, extra_minutes: Int }

// A set of the pack's cells, with a bit for each, row by row from the bottom left.
type Cells = u64

// A set of pieces, with a bit for each of their positions in the search's list.
type Pieces = u64

const cell_count = kit.columns * kit.rows
const whole_pack: Cells = (1 << cell_count) - 1

// One way to turn a thing, with its cells in the pack's bottom left corner.
data Pose { aim: Aim, cells: Cells, width: Int, height: Int }

data Piece { kind: Kind, size: Int, extra_minutes: Int, poses: List<Pose> }

// Some pieces to put in. `worth` counts them at their dry, neat sizes.
data Choice { pieces: Pieces = 0, size: Int = 0, worth: Int = 0, minutes: Int = 0 }

data Placed { layer: Layer, cells: Cells }

type Search {
  pieces: List<Piece>,
  // Each pair of taken cells and pieces that's known not to fit, which many choices share.
  dead_ends: Set<u64> = Set(),
  // The fit that was found last.
  placed: List<Placed> = [],
}

// What to put in, bottom first. It leaves the least outside, then has the first wanted thing on
// top, then the second, and then takes the fewest minutes.
pub fn layout(carried: Kit, loose: [Loose], wanted: Wanted) -> List<Layer> {
  taken = out_of_reach(carried)

  // Small things are saved for the gaps.
  pieces = loose.map(thing => piece_for(carried, thing)).sorted_by(piece => -piece.size)
  var search = Search { pieces }
  ranked =
    choices(search.pieces, room_beside(taken)).sorted_by(choice => (-choice.worth, choice.minutes))
  for equals in ranked.chunks_by(choice => choice.worth) {
    for on_top in preferences(wanted) {
      for choice in equals {
        // If it doesn't fit at all, that's much quicker to find out, and is then remembered.
        if search.fit(carried, taken, choice.pieces, [])
            and search.fit(carried, taken, choice.pieces, on_top) {
          return bottom_first(search.placed)
        }
      }
    }
  }

  panic("putting nothing in always fits")
}

// Which of the wanted things to have on top, best first.
fn preferences(wanted: Wanted) -> List<List<Kind>> {
  match wanted {
    [first, second] => [[first, second], [first], [second], []]
    [only] => [[only], []]
    else => [[]]
  }
}

// Every set of pieces that has no more cells than there's room for.
fn choices(pieces: [Piece], room: Int) -> List<Choice> {
  var found: List<Choice> = [Choice {}]
  for index, piece in pieces {
    found.append(found.filter(choice => choice.size + piece.size <= room).map(choice => Choice {
      pieces: choice.pieces | bit(index),
      size: choice.size + piece.size,
      worth: choice.worth + piece.kind.cells,
      minutes: choice.minutes + piece.extra_minutes,
    }))
  }

  found
}

fn piece_for(carried: Kit, thing: Loose) -> Piece {
  wetness = carried.item(thing.kind).wetness()
  var poses = List<Pose>()
  for turns in 0..4 {
    shape = gear.shape(thing.kind, wetness, thing.fold, turns)
    cells = cells_of(shape)
    if poses.any(pose => pose.cells == cells) { continue }
    aim = Aim { column: 0, turns, fold: thing.fold }
    poses.push(Pose { aim, cells, width: gear.width(shape), height: gear.height(shape) })
  }

  size = gear.size(thing.kind, wetness, thing.fold)
  Piece { kind: thing.kind, size, extra_minutes: thing.extra_minutes, poses }
}

// Fits the pieces around the taken cells, with nothing above any of `on_top`.
fn Search.fit(edit self, carried: Kit, taken: Cells, pieces: Pieces, on_top: [Kind]) -> Bool {
  kind = on_top.first() else {
    var spare = room_beside(taken)
    for index, piece in @pieces {
      if (pieces & bit(index)) != 0 { spare -= piece.size }
    }

    return spare >= 0 and @fill(taken, pieces, spare)
  }

  if carried.item(kind).place is :packed(_, _) {
    kept_clear = above(cells_of(carried.item(kind).cells()))
    return (kept_clear & taken) == 0 and @fit(carried, taken | kept_clear, pieces, on_top[1..])
  }

  index = @pieces.find_where(piece => piece.kind == kind) else return false
  if (pieces & bit(index)) == 0 { return false }

  // A thing with nothing above it can be lifted to the rim, so it's only tried there.
  for pose in copy @pieces[index].poses {
    for column in 0..=kit.columns - pose.width {
      cells = pose.at(column, kit.rows - pose.height)
      needed = cells | above(cells)
      if (needed & taken) == 0 and @fit(carried, taken | needed, pieces ^ bit(index), on_top[1..]) {
        @placed.push(Placed { layer: Layer { kind, aim: Aim { ..pose.aim, column } }, cells })
        return true
      }
    }
  }

  false
}

// The first free cell either takes the first cell of a piece, or is one of the `spare` ones that
// stay empty.
fn Search.fill(edit self, taken: Cells, pieces: Pieces, spare: Int) -> Bool {
  if pieces == 0 {
    @placed.clear()
    return true
  }

  state = taken | (pieces << cell_count)
  if @dead_ends.has(state) { return false }
  free = (~taken).trailing_zeros()
  row = free / kit.columns
  for index in 0..@pieces.size {
    if (pieces & bit(index)) == 0 { continue }
    for turn in 0..@pieces[index].poses.size {
      pose = @pieces[index].poses[turn]
      column = free % kit.columns - pose.cells.trailing_zeros()
      if column < 0 or column + pose.width > kit.columns or row + pose.height > kit.rows {
        continue
      }

      cells = pose.at(column, row)
      if (cells & taken) == 0 and @fill(taken | cells, pieces ^ bit(index), spare) {
        layer = Layer { kind: @pieces[index].kind, aim: Aim { ..pose.aim, column } }
        @placed.insert(0, Placed { layer, cells })
        return true
      }
    }
  }

  if spare > 0 and @fill(taken | bit(free), pieces, spare - 1) { return true }
  @dead_ends.add(state)
  false
}

// Puts each thing after all that it covers.
fn bottom_first(placed: [Placed]) -> List<Layer> {
  var waiting = copy placed, layers = List<Layer>()
  while not waiting.is_empty() {
    lowest = waiting.find_where(upper => {
      waiting.all(lower => (above(lower.cells) & upper.cells) == 0)
    }) else panic("things never cover each other in a ring")

    layers.push(waiting.remove(lowest).layer)
  }

  layers
}

fn Pose.at(self, column: Int, row: Int) -> Cells { @cells << (row * kit.columns + column) }

fn bit(position: Int) -> u64 { u64(1) << position }

fn cells_of(cells: [Cell]) -> Cells {
  var found: Cells = 0
  for cell in cells { found |= bit(cell.row * kit.columns + cell.column) }
  found
}

// What's packed, and any gaps that it shuts in.
fn out_of_reach(carried: Kit) -> Cells {
  packed = cells_of(carried.items.flat_map(item => item.cells()))
  var found: Cells = 0
  for drop in 0..kit.rows { found |= packed >> (drop * kit.columns) }
  found
}

// The other cells that are above any of these.
fn above(cells: Cells) -> Cells {
  var found: Cells = 0
  for lift in 1..kit.rows { found |= cells <<% (lift * kit.columns) }
  found & whole_pack & ~cells
}

fn room_beside(taken: Cells) -> Int { cell_count - taken.count_ones() }
