const camp = Square { x: 3, y: 3 }
const next_field = Square { x: 4, y: 3 }

// Holds a thing over this column, without turning it.
pub fn flat(column: Int, fold: Fold = :neat) -> Aim { Aim { column, turns: 0, fold } }

fn packed_with(layers: [(Kind, Int)]) -> Kit {
  var kit = Kit.new(camp)
  for (kind, column) in layers { expect kit.pack(kind, flat(column)) }
  kit
}

test "a thing settles on the highest thing under it, and can't slide into a gap" {
  kit = packed_with([(:stove, 0), (:coat, 1), (:lamp, 3), (:socks, 4)])
  expect kit.item(:coat).place == :packed(flat(1), 2)
  expect kit.item(:lamp).cells() == [Cell { column: 3, row: 3 }]
  expect kit.item(:socks).cells() == [Cell { column: 4, row: 0 }]
}

test "a thing that would stick out of the top or a side stays on the ground" {
  var kit = packed_with([(:tent, 0), (:bag, 0), (:stove, 0)])
  expect not kit.pack(:food, flat(0))
  expect not kit.pack(:food, flat(5)) and not kit.pack(:food, flat(-1))
  expect kit.is_laid_out(:food) and kit.pack(:aid, flat(0))
}

test "a thing comes out only after all that covers it, and all that covers that" {
  var kit = packed_with([(:stove, 0), (:coat, 1), (:lamp, 3), (:socks, 4)])
  expect kit.in_the_way(:stove) == [:lamp, :coat] and kit.in_the_way(:socks).is_empty()
  expect not kit.lay_out(:stove) and not kit.lay_out(:coat)
  expect kit.lay_out(:lamp) and kit.lay_out(:coat) and kit.lay_out(:stove)
}

test "an overhang covers a thing without touching it" {
  kit = packed_with([(:stove, 0), (:lamp, 2), (:coat, 0)])
  expect kit.in_the_way(:lamp) == [:coat]
}

test "a thing that got wet comes back bigger, but not while it's packed" {
  var kit = packed_with([(:bag, 0)])
  kit.wet(:bag, 500)
  expect kit.item(:bag).cells().size == 6 and kit.lay_out(:bag)
  kit.wet(:bag, 500)
  expect kit.pack(:bag, flat(0)) and kit.item(:bag).cells().size == 8
}

test "a thing that's left behind can only be picked up on its own square" {
  var kit = packed_with([(:bag, 0)])
  kit.carry_to(next_field)
  expect kit.is_left_behind(:tent) and not kit.lay_out(:tent)
  expect kit.lay_out(:bag) and kit.item(:bag).place == :lying(next_field)
  kit.carry_to(camp)
  expect kit.is_laid_out(:tent) and kit.is_left_behind(:bag)
}

type Column = Int where -1 <= it <= 6
type Move = pack(Kind, Column, Turns, Fold) | dig(Kind) | soak(Kind)

// Fills a grid from the things' cells, and so doesn't rely on `covers` or `settled`.
fn expect_sound(kit: Kit) {
  var grid = Map<(Int, Int), Kind>()
  for item in kit.items {
    for cell in item.cells() {
      expect not grid.has((cell.column, cell.row)) and 0 <= cell.column < 6 and 0 <= cell.row < 7
      grid[(cell.column, cell.row)] = item.kind
    }
  }

  for item in kit.items.filter(each => each.place is :packed(_, _)) {
    expect item.cells().any(cell => {
      cell.row == 0 or (grid.get((cell.column, cell.row - 1)) is some(under) and under != item.kind)
    })
  }
}

test "however it's packed and unpacked, nothing overlaps or floats" (moves: List<Move>) {
  var kit = packed_with([(:tent, 0), (:stove, 4), (:bag, 2), (:jumper, 0)])
  for move in moves {
    match move {
      :pack(kind, column, turns, fold) => if kit.is_laid_out(kind) {
        _ = kit.pack(kind, Aim { column, turns, fold })
      }
      :dig(kind) => for next in kit.in_the_way(kind) + [kind] { expect kit.lay_out(next) }
      :soak(kind) => kit.wet(kind, 400)
    }

    expect_sound(kit)
  }
}
