// Where each thing is: in the pack, dangling from it, worn, or lying somewhere on the moor. Only
// this module can move or wet a thing, so its claims hold for the whole game.
import ./gear { Cell, Fold, Kind, Turns, Water, Wetness }
import ./square { Square }

pub const columns = 6
pub const rows = 7

// How a thing is held over the pack before it's let go.
pub data Aim { column: Int, turns: Turns, fold: Fold }

// A thing that's laid out and a thing that's dropped are both `lying`. They only differ in whether
// the walker is still on their square.
pub type Place = packed(aim: Aim, row: Int) | dangling | worn | lying(Square)

pub data Item { kind: Kind, water: Water, place: Place }

pub fn Item.wetness(self) -> Wetness { gear.wetness_of(@water) }

// The cells of the pack that it fills. They aren't stored, so they can't disagree with its wetness.
pub fn Item.cells(self) -> List<Cell> {
  :packed(aim, row) = @place else return []
  gear.shape(@kind, @wetness(), aim.fold, aim.turns)
    .map(cell => Cell { column: aim.column + cell.column, row: row + cell.row })
}

pub fn Item.covers(self, other: Item) -> Bool {
  below = other.cells()
  @kind != other.kind and @cells().any(a => below.any(b => a.column == b.column and a.row > b.row))
}

// `here` is the square that the walker and her pack are on.
pub type Kit { pub readonly items: List<Item>, pub readonly here: Square }

// Everything starts dry, and laid out.
pub fn Kit.new(here: Square) -> Kit {
  Kit { items: Kind.all.map(kind => Item { kind, water: 0, place: :lying(here) }), here }
}

pub fn Kit.item(self, kind: Kind) -> Item { @items[Int(kind)] }

pub fn Kit.kinds_at(self, place: Place) -> List<Kind> {
  @items.filter(item => item.place == place).map(item => item.kind)
}

pub fn Kit.is_laid_out(self, kind: Kind) -> Bool { @item(kind).place == :lying(@here) }

pub fn Kit.is_left_behind(self, kind: Kind) -> Bool {
  @item(kind).place is :lying(square) and square != @here
}

pub fn Kit.is_covered(self, kind: Kind) -> Bool { @items.any(item => item.covers(@item(kind))) }

// Everything that has to come out before this thing can, in an order in which it can come out.
pub fn Kit.in_the_way(self, kind: Kind) -> List<Kind> {
  var order = List<Kind>()
  @add_covers(@item(kind), edit order)
  order
}

// Things only ever settle from the top, so no two cover each other and this recursion ends.
fn Kit.add_covers(self, buried: Item, edit order: List<Kind>) {
  for item in @items {
    if item.covers(buried) and not order.has(item.kind) {
      @add_covers(item, edit order)
      order.push(item.kind)
    }
  }
}

// The thing as it would come to rest if it were let go, which may be partly outside the pack.
pub fn Kit.settled(self, kind: Kind, aim: Aim) -> Item {
  item = @item(kind)
  filled = @items.flat_map(other => other.cells())
  var row = 0
  for cell in gear.shape(kind, item.wetness(), aim.fold, aim.turns) {
    for other in filled {
      if other.column == aim.column + cell.column { row = max(row, other.row + 1 - cell.row) }
    }
  }

  Item { ..item, place: :packed(aim, row) }
}

pub fn Item.is_inside(self) -> Bool {
  @cells().all(cell => 0 <= cell.column < columns and 0 <= cell.row < rows)
}

// Lets a thing that's laid out settle into the pack. Returns false if it would stick out.
pub fn Kit.pack(edit self, kind: Kind, aim: Aim) -> Bool {
  require @is_laid_out(kind)

  settled = @settled(kind, aim)
  if not settled.is_inside() { return false }
  @items[Int(kind)] = settled
  true
}

// Puts a thing on the ground. Returns false if it's covered, or on another square.
pub fn Kit.lay_out(edit self, kind: Kind) -> Bool {
  if @is_covered(kind) or @is_left_behind(kind) { return false }
  @items[Int(kind)].place = :lying(@here)
  true
}

pub fn Kit.hang(edit self, kind: Kind) {
  require @is_laid_out(kind)

  @items[Int(kind)].place = :dangling
}

pub fn Kit.wear(edit self, kind: Kind) {
  require @is_laid_out(kind)

  @items[Int(kind)].place = :worn
}

// Wets a thing, or dries it if `change` is negative. The pack is sealed, and hard things shed
// water.
pub fn Kit.wet(edit self, kind: Kind, change: Int) {
  edit item = @items[Int(kind)]
  if kind.is_soft() and item.place is not :packed(_, _) {
    item.water = gear.after_wetting(item.water, change)
  }
}

// Whatever was laid out stays behind.
pub fn Kit.carry_to(edit self, square: Square) { @here = square }
