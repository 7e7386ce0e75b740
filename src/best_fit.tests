import ./square { Square }

fn empty_pack() -> Kit { Kit.new(Square { x: 0, y: 0 }) }

fn neat(kinds: [Kind]) -> List<Loose> {
  kinds.map(kind => Loose { kind, fold: :neat, extra_minutes: 0 })
}

fn after_packing(take carried: Kit, loose: [Loose], wanted: Wanted = []) -> Kit {
  for layer in layout(carried, loose, wanted) { expect carried.pack(layer.kind, layer.aim) }
  carried
}

// The only room is four cells of the top row, above the tent. The rest is full or shut in.
fn with_four_cells_left() -> Kit {
  var carried = empty_pack()
  layers = [(Kind.stove, 1, 0), (Kind.food, 1, 0), (Kind.bag, 0, 1), (Kind.tent, 2, 0)]
  for (kind, column, turns) in layers {
    expect carried.pack(kind, Aim { column, turns, fold: :neat })
  }

  carried
}

fn chosen(carried: Kit, loose: [Loose], wanted: Wanted = []) -> Set<Kind> {
  Set.of(layout(carried, loose, wanted).map(layer => layer.kind))
}

test "no shape has a gap within a column, which the search relies on" {
  shape = gear.shape(each(Kind.all), each(gear.Wetness.all), each(Fold.all), each(0..4))
  for column in 0..gear.width(shape) {
    rows = shape.filter(cell => cell.column == column).map(cell => cell.row).sorted()
    expect rows.size == rows[rows.size - 1] - rows[0] + 1
  }
}

test "dry, neat gear all fits, with any one thing on top" {
  kind = each(Kind.all)
  carried = after_packing(empty_pack(), neat(Kind.all), [kind])
  expect carried.laid_out() == [] and not carried.is_covered(kind)
}

test "what's left outside is counted at its dry size" {
  var carried = with_four_cells_left()
  carried.wet(:socks, 200)
  expect chosen(carried, neat([:socks, :map, :aid])) == Set.of([Kind.map, Kind.aid])
}

test "a wanted thing goes in before a quicker one, but not if more would be left outside" {
  carried = with_four_cells_left()
  loose = neat([:coat, :lamp]) + [Loose { kind: :socks, fold: :neat, extra_minutes: 2 }]
  expect chosen(carried, loose) == Set.of([Kind.coat, Kind.lamp])
  expect chosen(carried, loose, [:socks, :lamp]) == Set.of([Kind.coat, Kind.socks])
  expect chosen(carried, neat([:lamp, :map, :aid]), [:lamp]) == Set.of([Kind.map, Kind.aid])
}

test "a wanted thing that's packed stays uncovered, unless more would be left outside" {
  var carried = empty_pack()
  expect carried.pack(:stove, Aim { column: 0, turns: 0, fold: :neat })
  expect not after_packing(carried, neat([:tent, :bag, :food]), [:stove]).is_covered(:stove)
  expect after_packing(with_four_cells_left(), neat([:lamp]), [:tent]).is_covered(:tent)
}

test "every layout can be packed in the order that it gives" (
  waters: [gear.Water; 12],
  fold: Fold,
  wanted: Wanted,
) {
  var carried = empty_pack()
  for kind in Kind.all { carried.wet(kind, waters[Int(kind)]) }
  loose = Kind.all.map(kind => Loose { kind, fold, extra_minutes: 0 })
  expect after_packing(carried, loose, wanted).laid_out().size < Kind.all.size
}
