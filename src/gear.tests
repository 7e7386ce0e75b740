fn touches(a: Cell, b: Cell) -> Bool { (a.column - b.column).abs() + (a.row - b.row).abs() == 1 }

test "every shape has as many different cells as its wetness and folding say" {
  (kind, wetness, fold) = (each(Kind.all), each(Wetness.all), each(Fold.all))
  cells = shape(kind, wetness, fold, each(0..4))
  expect cells.size == size(kind, wetness, fold) and Set.of(cells).size == cells.size
}

test "every shape is in one piece" {
  cells = shape(each(Kind.all), each(Wetness.all), each(Fold.all), each(0..4))
  var joined: List<Cell> = [cells[0]]
  for _ in cells {
    joined = cells.filter(a => joined.any(b => a == b or touches(a, b)))
  }

  expect joined.size == cells.size
}

test "a tent grows from 8 cells to 14" {
  expect size(:tent, :dry, :neat) == 8
  expect size(:tent, :damp, :neat) == 10 and size(:tent, :dry, :hasty) == 10
  expect size(:tent, :soaked, :hasty) == 14
}

test "a turn is clockwise" {
  upright = shape(:wellies, :dry, :neat, 0).map(cell => (cell.column, cell.row))
  expect upright.sorted() == [(0, 0), (0, 1), (0, 2), (1, 0)]
  on_its_back = shape(:wellies, :dry, :neat, 1).map(cell => (cell.column, cell.row))
  expect on_its_back.sorted() == [(0, 0), (0, 1), (1, 1), (2, 1)]
}

test "water makes a thing damp, and then soaked" {
  expect wetness_of(199) == :dry and wetness_of(200) == :damp
  expect wetness_of(699) == :damp and wetness_of(700) == :soaked
  expect after_wetting(990, 30) == 1000 and after_wetting(5, -10) == 0
}

test "a step of wetness or haste adds two cells to the tent and the bag, and one to other cloth" {
  kind = each(Kind.all)
  step = match kind {
    :tent | :bag => 2
    :jumper | :coat | :towel | :socks | :map => 1
    :stove | :food | :wellies | :lamp | :aid => 0
  }

  (wetness, fold) = (each(Wetness.all), each(Fold.all))
  extra = shape(kind, wetness, fold, 0).size - shape(kind, :dry, :neat, 0).size
  expect extra == step * (Int(wetness != :dry) + Int(wetness == :soaked) + Int(fold == :hasty))
}
