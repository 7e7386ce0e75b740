// Draws the pack in cross-section, with whatever dangles from its side.
import extra/tui { Frame, Style }
import ./gear { Cell, Kind }
import ./kit { Aim, Item, Kit }
import ./paint { Rgb, ink, rgb }

// A cell is drawn this size, which is about square.
const cell_width = 4
const cell_height = 2

// The pack has one row above its rim and one for its base, and its straps hang on the right.
pub const width = cell_width * kit.columns + 11
pub const height = cell_height * kit.rows + 2

const canvas = rgb(0xa5774a)
const lining = rgb(0x26201b)

table dye(kind: Kind) -> u32 {
  :tent    => 0x6fae6a
  :bag     => 0xe08a4c
  :jumper  => 0xe3d5b0
  :coat    => 0xf0cb3f
  :towel   => 0xe89ab5
  :socks   => 0xe2675e
  :map     => 0x8fd3c8
  :stove   => 0xa9b1ba
  :food    => 0xc49a6c
  :wellies => 0x9aa84e
  :lamp    => 0xfff3b8
  :aid     => 0xb9a0e8
}

pub fn color_of(kind: Kind) -> Rgb { rgb(dye(kind)) }

// If `lit` isn't empty, everything else is in shadow.
pub fn draw(carried: Kit, lit: [Kind]) -> Frame {
  var frame = Frame.new((width, height))
  draw_bag(edit frame)
  for item in carried.items {
    color = color_of(item.kind)
    if lit.is_empty() or lit.has(item.kind) {
      draw_item(edit frame, item, color)
    } else {
      // Dark marks couldn't be read in the shadow.
      draw_item(edit frame, item, color.blend(lining, 62), marks: color.blend(lining, 20))
    }
  }

  for index, kind in carried.kinds_at(:dangling) {
    strap = cell_width * kit.columns + 1
    frame.put(strap, 2 + index, "┠─", ink(canvas))
    frame.put(strap + 2, 2 + index, kind.name, ink(lining, color_of(kind)))
  }

  frame
}

// Shows where a thing would come to rest, in red if that's partly outside the pack.
pub fn draw_settling(carried: Kit, settled: Item) -> Frame {
  var frame = draw(carried, [settled.kind])
  draw_item(
    edit frame,
    settled,
    if settled.is_inside() { color_of(settled.kind) } else { paint.alarm },
  )
  frame
}

// Draws a thing by itself, at the size that it has in the pack.
pub fn draw_held(item: Item, aim: Aim) -> Frame {
  tall = gear.height(gear.shape(item.kind, item.wetness(), aim.fold, aim.turns))
  var frame = Frame.new((1 + cell_width * kit.columns, 1 + cell_height * tall))
  for row in 0..frame.rows { frame.put(0, row, " ".repeat(frame.columns), ink(canvas)) }
  draw_item(
    edit frame,
    Item { ..item, place: :packed(Aim { ..aim, column: 0 }, kit.rows - tall) },
    color_of(item.kind),
  )
  frame
}

fn draw_bag(edit frame: Frame) {
  inside = cell_width * kit.columns
  for row in 0..height { frame.put(0, row, " ".repeat(width), ink(canvas)) }
  for row in 1..height - 1 {
    frame.put(0, row, "┃", ink(canvas))
    weave = if row % cell_height == 0 { "   ·" } else { "    " }
    frame.put(1, row, weave.repeat(kit.columns), ink(lining.blend(canvas, 40), lining))
    frame.put(1 + inside, row, "┃", ink(canvas))
  }

  frame.put(0, 0, "╻{" ".repeat(inside)}╻", ink(canvas))
  frame.put(0, height - 1, "┗{"━".repeat(inside)}┛", ink(canvas))
}

// The frame's column and row for a cell's top left corner.
fn corner(cell: Cell) -> (Int, Int) {
  (1 + cell.column * cell_width, 1 + (kit.rows - 1 - cell.row) * cell_height)
}

// Outlines and textures are characters, so that shapes can be told apart without colour.
fn draw_item(edit frame: Frame, item: Item, color: Rgb, marks: Rgb = lining) {
  :packed(aim, _) = item.place else return
  cells = item.cells()
  style = ink(marks, color)
  creases = if aim.fold is :hasty { " / " } else { "   " }
  drips = match item.wetness() {
    :dry => "   "
    :damp => " ~ "
    :soaked => "≈≈≈"
  }

  for cell in cells {
    (left, top) = corner(cell)
    edge = if cells.has(Cell { ..cell, column: cell.column + 1 }) { " " } else { "▕" }
    underline = not cells.has(Cell { ..cell, row: cell.row - 1 })
    frame.put(left, top, creases + edge, style)
    frame.put(left, top + 1, drips + edge, Style { ..style, underline })
  }

  draw_name(edit frame, item.kind.name, cells, Style { ..style, bold: true })
}

// Writes a name along the shape's widest row, or as much of it as fits.
fn draw_name(edit frame: Frame, name: Str, cells: [Cell], style: Style) {
  start = cells.max_by(cell => (run_from(cell, cells), -cell.row)) else return
  room = run_from(start, cells) * cell_width
  (left, top) = corner(start)
  frame.put(left + max(room - 1 - name.size, 0) / 2, top, name.first_bytes(room), style)
}

fn run_from(start: Cell, cells: [Cell]) -> Int {
  var length = 1
  while cells.has(Cell { ..start, column: start.column + length }) { length += 1 }
  length
}
