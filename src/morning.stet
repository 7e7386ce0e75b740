// Finds one of the ways in which everything fits, while it's all dry and neatly folded.
import random { Rng }
import ./gear { Cell, Kind }
import ./kit { Aim, Kit, Layer }
import ./square { Square }

// The height of each column. The search leaves no gaps, so this is all it needs to know.
type Skyline = [Int; kit.columns]

// The gear has as many cells as the pack, so when it's all in there's not one to spare.
const gear_cells = Kind.all.sum(kind => gear.size(kind, :dry, :neat))
claim gear_cells == kit.columns * kit.rows

pub spec fn is_all_packed_dry_and_neat(packed: Kit) -> Bool {
  every item in packed.items {
    item.water == 0 and item.place is :packed(aim, _) and aim.fold is :neat
  }
}

pub fn perfect_packing(edit rng: Rng, start: Square) -> Kit {
  claim is_all_packed_dry_and_neat(result) and result.here == start

  var layers = List<Layer>(), packed = Kit.new(start)

  // The search tries every order, so whether it succeeds doesn't depend on the seed.
  if not fill([0; kit.columns], edit layers, edit rng) { panic("the gear no longer fits") }
  for done, layer in layers {
    invariant packed.here == start and every item in packed.items { item.water == 0 }
    invariant every i in 0..done {
      packed.item(layers[i].kind).place is :packed(aim, _) and aim.fold is :neat
    }

    if not packed.pack(layer.kind, layer.aim) { panic("the search packed outside the pack") }
  }

  packed
}

// Adds layers until the pack is full, always covering the lowest empty cell next.
fn fill(skyline: Skyline, edit layers: List<Layer>, edit rng: Rng) -> Bool {
  claim if result {
    every kind: Kind {
      any layer in layers { layer.kind == kind }
    }
  }

  claim if every layer in old layers { layer.aim.fold is :neat } {
    every layer in layers { layer.aim.fold is :neat }
  }

  var unpacked = Kind.all.filter(kind => not layers.any(layer => layer.kind == kind))
  if unpacked.is_empty() { return true }
  rng.shuffle(edit unpacked)

  // Small things are saved for the gaps. Spending them early makes the search very long.
  unpacked.sort_by(kind => kind.cells <= 2)
  lowest = skyline.find_min_by(height => height) else panic("the pack has columns")
  for kind in unpacked {
    var tried = List<Set<Cell>>()
    first_turn = rng.below(4)
    for turn in 0..4 {
      turns = (first_turn + turn) % 4
      shape = gear.shape(kind, :dry, :neat, turns)
      if tried.has(Set.of(shape)) { continue }
      tried.push(Set.of(shape))

      foot = shape.min_by(cell => (cell.row, cell.column)) else panic("every shape has a cell")
      column = lowest - foot.column
      raised = after_adding(skyline, shape, column, skyline[lowest]) else continue
      layers.push(Layer { kind, aim: Aim { column, turns, fold: :neat } })
      if fill(raised, edit layers, edit rng) { return true }
      _ = layers.pop()
    }
  }

  false
}

// Returns none if the shape would leave a gap, hit something or stick out.
fn after_adding(skyline: Skyline, shape: [Cell], column: Int, row: Int) -> Skyline? {
  var raised = skyline
  for cell in shape.sorted_by(cell => cell.row) {
    height = try raised.get(column + cell.column)
    if height != row + cell.row or height == kit.rows { return none }
    raised[column + cell.column] += 1
  }

  raised
}

test "everything fits, with not a cell to spare" (seed: u32) {
  var rng = random.new(seed)
  packed = perfect_packing(edit rng, Square { x: 0, y: 0 })
  expect packed.items.all(item => item.place is :packed(_, _))
  expect Set.of(packed.items.flat_map(item => item.cells())).size == 6 * 7
}
