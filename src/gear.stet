// The things that the walker carries, and the shape that each takes in her pack.

// `swell` is how many cells a thing gains from each step of bulk, which is 0 for hard things.
pub table Kind | title: Str     | cells: Int | swell: Int {
  tent         | "tent"         | 8          | 2
  bag          | "sleeping bag" | 6          | 2
  jumper       | "jumper"       | 4          | 1
  coat         | "raincoat"     | 3          | 1
  towel        | "towel"        | 3          | 1
  socks        | "spare socks"  | 1          | 1
  map          | "map"          | 2          | 1
  stove        | "stove"        | 4          | 0
  food         | "food"         | 4          | 0
  wellies      | "wellies"      | 4          | 0
  lamp         | "lamp"         | 1          | 0
  aid          | "first aid"    | 2          | 0
}

pub fn Kind.is_soft(self) -> Bool { @swell > 0 }

// The things that the player would like on top, in the order chosen.
pub type Wanted = List<Kind> where it.size < 2 or (it.size == 2 and it[0] != it[1])

// Each digit is a cell, which the thing fills once its bulk has reached that digit.
table picture(kind: Kind) -> Str {
  :tent    => ".33. 2112 0000 0000"
  :bag     => "2233 0001 0001"
  :jumper  => "0003 102."
  :coat    => "123 000"
  :towel   => "012 003"
  :socks   => "23 01"
  :map     => "23. 001"
  :stove   => "00 00"
  :food    => "00 00"
  :wellies => "0. 0. 00"
  :lamp    => "0"
  :aid     => "00"
}

// How much water something holds, in thousandths of all that it can.
pub type Water = Int where 0 <= it <= 1000

pub type Wetness = dry | damp | soaked

pub table wetness_of(water: Water) -> Wetness {
  0..=199   => :dry
  200..=699 => :damp
  else      => :soaked
}

// Cloth is damp from 20%, and soaked from 70%.
claim every water: Water {
  Int(wetness_of(water)) == Int(water >= 200) + Int(water >= 700)
}

// Cloth can't hold more water than all it can, or less than none.
pub fn after_wetting(water: Water, change: Int) -> Water { (water + change).clamp(0, 1000) }

pub type Fold = neat | hasty

pub fn Fold.other(self) -> Fold {
  if self is :neat { :hasty } else { :neat }
}

// Each step of wetness adds one to a thing's bulk, and so does a hasty fold.
type Bulk = Int where 0 <= it <= 3

fn bulk(wetness: Wetness, fold: Fold) -> Bulk { Int(wetness) + Int(fold) }

// The number of cells that a thing fills.
pub fn size(kind: Kind, wetness: Wetness, fold: Fold) -> Int {
  kind.cells + kind.swell * bulk(wetness, fold)
}

// Soft things grow with every step of wetness and with a hasty fold, and hard things never change.
pub proof fn wetter_or_hastier_is_bigger(kind: Kind, wetness: Wetness, fold: Fold) {
  claim if kind.is_soft() {
    size(kind, :dry, fold) < size(kind, :damp, fold) < size(kind, :soaked, fold)
      and size(kind, wetness, :neat) < size(kind, wetness, :hasty)
  } else {
    size(kind, wetness, fold) == size(kind, :dry, :neat)
  }
}

// A cell of a shape or of the pack. Rows count up from the bottom.
pub data Cell { column: Int, row: Int }

// A number of quarter turns, clockwise.
pub type Turns = Int where 0 <= it <= 3

// The cells that a thing fills, with its lowest in row 0 and its leftmost in column 0.
pub fn shape(kind: Kind, wetness: Wetness, fold: Fold, turns: Turns) -> List<Cell> {
  // It has as many cells as its wetness and folding say, however it's turned.
  claim result.size == size(kind, wetness, fold)
  claim are_all_different(result)

  // The build has checked every entry of the table.
  prove has_right_sizes
  shapes[Int(kind)][bulk(wetness, fold)][turns]
}

pub spec fn are_all_different(cells: [Cell]) -> Bool {
  every j in 0..cells.size {
    every i in 0..j { cells[i] != cells[j] }
  }
}

// Where a shape's bottom left corner is, in the thing's picture. A thing
// may shrink on any side, so its corner moves.
pub fn corner(kind: Kind, wetness: Wetness, fold: Fold, turns: Turns) -> Cell {
  corners[Int(kind)][bulk(wetness, fold)][turns]
}

// A thing that's no bigger than it was fills no part of its picture that it didn't fill then.
pub proof fn smaller_lies_within(
  kind: Kind,
  turns: Turns,
  wetness: Wetness,
  fold: Fold,
  old_wetness: Wetness,
  old_fold: Fold,
) {
  require size(kind, wetness, fold) <= size(kind, old_wetness, old_fold)

  claim lies_within(
    shape(kind, wetness, fold, turns),
    corner(kind, wetness, fold, turns),
    shape(kind, old_wetness, old_fold, turns),
    corner(kind, old_wetness, old_fold, turns),
  )

  // The build has checked every pair of shapes.
  prove has_nested_shapes
}

pub spec fn lies_within(
  inner: [Cell],
  inner_corner: Cell,
  outer: [Cell],
  outer_corner: Cell,
) -> Bool {
  every a in inner {
    any b in outer {
      a.column + inner_corner.column == b.column + outer_corner.column
        and a.row + inner_corner.row == b.row + outer_corner.row
    }
  }
}

// Every shape, by kind, bulk and turns. The build reads the pictures, so a proof doesn't have to.
const shapes: List<List<List<List<Cell>>>> = Kind.all.map(kind => {
  List.filled_by(4, bulk => List.filled_by(4, turns => from_picture(kind, bulk, turns)))
})

const corners: List<List<List<Cell>>> = Kind.all.map(kind => {
  List.filled_by(4, bulk => List.filled_by(4, turns => corner_of(drawn(kind, bulk, turns))))
})

const has_right_sizes: Bool = Kind.all.all(kind => {
  every bulk in 0..4 {
    every turns in 0..4 {
      fills(shapes[Int(kind)][bulk][turns], kind.cells + kind.swell * bulk)
    }
  }
})

const has_nested_shapes: Bool = shapes.size == Kind.all.size and every k in 0..shapes.size {
  every small in 0..4 {
    every big in 0..4 {
      every turns in 0..4 {
        shapes[k][small][turns].size > shapes[k][big][turns].size
          or is_nested(
            shapes[k][small][turns],
            corners[k][small][turns],
            shapes[k][big][turns],
            corners[k][big][turns],
          )
      }
    }
  }
}

fn is_nested(inner: [Cell], inner_corner: Cell, outer: [Cell], outer_corner: Cell) -> Bool {
  inner.all(cell => outer.has(Cell {
    column: cell.column + inner_corner.column - outer_corner.column,
    row: cell.row + inner_corner.row - outer_corner.row,
  }))
}

fn fills(cells: [Cell], count: Int) -> Bool {
  cells.size == count and every j in 0..cells.size {
    every i in 0..j { cells[i] != cells[j] }
  }
}

fn from_picture(kind: Kind, bulk: Bulk, turns: Turns) -> List<Cell> {
  cells = drawn(kind, bulk, turns)
  origin = corner_of(cells)
  cells.map(cell => Cell { column: cell.column - origin.column, row: cell.row - origin.row })
}

fn drawn(kind: Kind, bulk: Bulk, turns: Turns) -> List<Cell> {
  var cells = List<Cell>()
  for down, line in picture(kind).split(' ').list() {
    for column, mark in line.bytes {
      if mark.to_digit(10) is some(needed) and needed <= bulk {
        cells.push(turned(Cell { column, row: -down }, turns))
      }
    }
  }

  cells
}

fn corner_of(cells: [Cell]) -> Cell {
  left = cells.map(cell => cell.column).min() else panic("every picture has a cell")
  bottom = cells.map(cell => cell.row).min() else panic("every picture has a cell")
  Cell { column: left, row: bottom }
}

fn turned(cell: Cell, turns: Turns) -> Cell {
  match turns {
    0 => cell
    1 => Cell { column: cell.row, row: -cell.column }
    2 => Cell { column: -cell.column, row: -cell.row }
    else => Cell { column: -cell.row, row: cell.column }
  }
}

// The number of columns that a shape spans.
pub fn width(cells: [Cell]) -> Int {
  1 + (cells.map(cell => cell.column).max() else panic("every shape has a cell"))
}

// The number of rows that a shape spans.
pub fn height(cells: [Cell]) -> Int {
  1 + (cells.map(cell => cell.row).max() else panic("every shape has a cell"))
}
