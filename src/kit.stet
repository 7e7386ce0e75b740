// Where each thing is: in the pack, dangling from it, worn, or lying somewhere on the moor. Only
// this module can move or wet a thing, so its claims hold for the whole game. Where she may carry
// the kit is claimed in hike.stet.
import ./gear { Cell, Fold, Kind, Turns, Water, Wetness }
import ./square { Square }

pub const columns = 6
pub const rows = 7

// How a thing is held over the pack before it's let go.
pub data Aim { column: Int, turns: Turns, fold: Fold }

// A thing that's laid out and a thing that's dropped are both `lying`. They only differ in whether
// the walker is still on their square.
pub type Place = packed(aim: Aim, row: Int) | dangling | worn | lying(Square)

pub data Item { kind: Kind, water: Water, place: Place }

pub fn Item.wetness(self) -> Wetness {
  claim Int(result) == Int(@water >= 200) + Int(@water >= 700)

  gear.wetness_of(@water)
}

// The cells of the pack that it fills. They aren't stored, so they can't disagree with its wetness.
pub fn Item.cells(self) -> List<Cell> {
  // The room that it takes follows its wetness and its folding, wherever and however it's put in.
  claim result.size
    == if @place is :packed(aim, _) { gear.size(@kind, @wetness(), aim.fold) } else { 0 }
  claim gear.are_all_different(result)

  :packed(aim, row) = @place else return []
  gear.shape(@kind, @wetness(), aim.fold, aim.turns)
    .map(cell => Cell { column: aim.column + cell.column, row: row + cell.row })
}

pub fn Item.covers(self, other: Item) -> Bool {
  claim result == is_above(self, other)

  below = other.cells()
  @kind != other.kind and @cells().any(a => below.any(b => a.column == b.column and a.row > b.row))
}

// `here` is the square that the walker and her pack are on.
pub type Kit {
  pub readonly items: List<Item>,
  pub readonly here: Square,
  // What has come out since anything last went in, in that order, and each as it was in the pack.
  pub readonly came_out: List<Item> = [],
  stacking: ProofOnly<Stacking>,
}
  // There's exactly one of each thing.
  claim @items.size == Kind.all.size and every i in 0..@items.size { Int(@items[i].kind) == i }
  // Nothing sticks out of the pack.
  claim every item in @items {
    every cell in item.cells() { 0 <= cell.column < columns and 0 <= cell.row < rows }
  }
  // No two things overlap.
  claim every i in 0..@items.size {
    every j in 0..@items.size { i == j or are_apart(@items[i], @items[j]) }
  }
  // What's on top went in later, so things never cover each other in a ring.
  claim @stacking.turns.size == @items.size
    and every turn in @stacking.turns { turn <= @stacking.count }
  claim every i in 0..@items.size {
    every j in 0..@items.size {
      if is_above(@items[i], @items[j]) { @stacking.turns[i] > @stacking.turns[j] }
    }
  }
  // Nothing floats, whatever has been taken out.
  claim every item in @items {
    item.place is not :packed(_, _) or is_supported(@items, item)
  }
  // What came out is still out, and the room that it left is still open from the top.
  claim every was in @came_out {
    @items[Int(was.kind)].place is not :packed(_, _) and is_vacant(@items, was)
  }
  // It's only listed once, and was above what came out after it.
  claim every j in 0..@came_out.size {
    every i in 0..j {
      @came_out[i].kind != @came_out[j].kind and is_under(@came_out[j], @came_out[i])
    }
  }
  claim every method {
    every i in 0..@items.size { is_fair_change(old self, (old @items)[i], @items[i]) }
  }
  // A thing goes in from the top, so it never ends up under something that was already there.
  claim every method {
    every i in 0..@items.size {
      (old @items)[i].place is :packed(_, _) or not has_anything_above(self, @items[i])
    }
  }

// How many times anything has been packed, and what that count was when each thing last went in.
spec data Stacking { count: Int, turns: List<Int> }

spec fn are_apart(a: Item, b: Item) -> Bool {
  every one in a.cells() {
    every other in b.cells() { one != other }
  }
}

pub spec fn is_above(upper: Item, lower: Item) -> Bool {
  upper.kind != lower.kind and any top in upper.cells() {
    any cell in lower.cells() { top.column == cell.column and top.row > cell.row }
  }
}

pub spec fn has_anything_above(kit: Kit, item: Item) -> Bool {
  any other in kit.items { is_above(other, item) }
}

// In each column that they share, all of the one is below all of the other.
pub spec fn is_under(lower: Item, upper: Item) -> Bool {
  every low in lower.cells() {
    every high in upper.cells() { low.column != high.column or low.row < high.row }
  }
}

// The cells that a thing filled are in the pack, and nothing is in them or above them.
pub spec fn is_vacant(items: [Item], was: Item) -> Bool {
  was.place is :packed(_, _)
    and (every cell in was.cells() { 0 <= cell.column < columns and 0 <= cell.row < rows })
    and every item in items { is_under(item, was) }
}

// It's on the bottom of the pack, or directly on another thing.
spec fn is_supported(items: [Item], item: Item) -> Bool {
  any cell in item.cells() {
    cell.row == 0 or any other in items {
      other.kind != item.kind
        and any under in other.cells() { under.column == cell.column and under.row + 1 == cell.row }
    }
  }
}

// What one change to `kit` may do to one of its things.
spec fn is_fair_change(kit: Kit, was: Item, now: Item) -> Bool {
  // Moving a thing doesn't wet or dry it, so it goes in at the size that it was.
  (now.place == was.place or now.water == was.water) and match was.place {
    // A packed thing stays exactly as it is, unless it's laid out with nothing above it.
    :packed(_, _) =>
      now == was or (now.place == :lying(kit.here) and not has_anything_above(kit, was))
    // A thing on the ground never changes squares, and is only picked up by someone who's there.
    :lying(square) => now.place == was.place or (square == kit.here and now.place is not :lying(_))
    // A thing that falls lands where the walker is.
    :dangling | :worn => now.place == was.place or now.place == :lying(kit.here)
  }
}

// Everything starts dry, and laid out.
pub fn Kit.new(here: Square) -> Kit {
  Kit {
    items: Kind.all.map(kind => Item { kind, water: 0, place: :lying(here) }),
    here,
    stacking: proof_only(Stacking { count: 0, turns: Kind.all.map(_ => 0) }),
  }
}

pub fn Kit.item(self, kind: Kind) -> Item {
  claim result.kind == kind

  @items[Int(kind)]
}

pub fn Kit.kinds_at(self, place: Place) -> List<Kind> {
  claim every kind: Kind { result.has(kind) == (@item(kind).place == place) }
  claim has_no_repeats(result)

  @items.filter(item => item.place == place).map(item => item.kind)
}

pub fn Kit.laid_out(self) -> List<Kind> { @kinds_at(:lying(@here)) }

pub fn Kit.is_laid_out(self, kind: Kind) -> Bool { @item(kind).place == :lying(@here) }

pub fn Kit.is_left_behind(self, kind: Kind) -> Bool {
  @item(kind).place is :lying(square) and square != @here
}

pub fn Kit.is_covered(self, kind: Kind) -> Bool { @items.any(item => item.covers(@item(kind))) }

// Everything that has to come out before this thing can, in an order in which it can come out.
pub fn Kit.in_the_way(self, kind: Kind) -> List<Kind> {
  claim terminates
  claim @has_all_above(result, kind) and @can_come_out(result)

  // She never lays out more than she has to.
  claim every i in 0..result.size { @is_needed(result, i, kind) }
  claim has_no_repeats(result) and not result.has(kind)
  claim if @item(kind).place is not :packed(_, _) { result.is_empty() }

  var order = List<Kind>()
  @add_covers(kind, edit order)
  order
}

pub spec fn Kit.has_all_above(self, kinds: [Kind], buried: Kind) -> Bool {
  every item in @items {
    if is_above(item, @item(buried)) { kinds.has(item.kind) }
  }
}

// Each thing comes after all that covers it.
pub spec fn Kit.can_come_out(self, order: [Kind]) -> Bool {
  every i in 0..order.size { @has_all_above(order[..i], order[i]) }
}

// The thing at `index` covers the buried one, or another that has still to come out.
pub spec fn Kit.is_needed(self, order: [Kind], index: Int, buried: Kind) -> Bool {
  0 <= index < order.size
    and (is_above(@item(order[index]), @item(buried))
      or any later in index + 1..order.size { is_above(@item(order[index]), @item(order[later])) })
}

pub spec fn has_no_repeats(kinds: [Kind]) -> Bool {
  every j in 0..kinds.size {
    every i in 0..j { kinds[i] != kinds[j] }
  }
}

pub data Layer { kind: Kind, aim: Aim }

pub spec fn has_each_once(layout: [Layer]) -> Bool {
  every j in 0..layout.size {
    every i in 0..j { layout[i].kind != layout[j].kind }
  }
}

// What's in the pack, in an order that would pack it this way again.
pub fn Kit.layout(self) -> List<Layer> {
  claim has_each_once(result)

  var top_first = List<Kind>()
  for item in @items {
    invariant has_no_repeats(top_first)

    @add_covers(item.kind, edit top_first)
    top_first.push_unique(item.kind)
  }

  top_first.reversed().filter_map(kind => {
    if @item(kind).place is :packed(aim, _) { Layer { kind, aim } } else { none }
  })
}

// Adds whatever is in a thing's way and isn't listed yet.
fn Kit.add_covers(self, buried: Kind, edit order: List<Kind>) {
  decreases @stacking.count - @stacking.turns[Int(buried)]
  claim (old order).is_prefix_of(order) and @has_all_above(order, buried)
  claim if @can_come_out(old order) { @can_come_out(order) }
  claim if has_no_repeats(old order) { has_no_repeats(order) }
  claim every i in (old order).size..order.size {
    @is_needed(order, i, buried) and @stacking.turns[Int(order[i])] > @stacking.turns[Int(buried)]
  }

  for item in @items {
    if item.covers(@item(buried)) and not order.has(item.kind) {
      @add_covers(item.kind, edit order)
      order.push(item.kind)
    }
  }
}

// The thing as it would come to rest if it were let go, which may be partly outside the pack.
pub fn Kit.settled(self, kind: Kind, aim: Aim) -> Item {
  claim result.kind == kind and result.water == @item(kind).water
  claim result.place is :packed(held, _) and held == aim
  claim every other in @items {
    every lower in other.cells() {
      every upper in result.cells() { upper.column != lower.column or upper.row > lower.row }
    }
  }

  claim if result.cells() returns cells {
    any cell in cells { cell.row == @height_of(cell.column) }
  }

  item = @item(kind)
  shape = gear.shape(kind, item.wetness(), aim.fold, aim.turns)
  row = shape.map(cell => @height_of(aim.column + cell.column) - cell.row).max()
    else panic("every shape has a cell")
  rested = Item { ..item, place: :packed(aim, row) }

  // Its cells are the shape's, so the one that set `row` touches what's under it.
  prove if rested.cells() returns cells {
    cells.size == shape.size and every i in 0..shape.size {
      cells[i].row == row + shape[i].row and cells[i].column == aim.column + shape[i].column
    }
  }

  rested
}

// The lowest row that's above everything in a column.
pub fn Kit.height_of(self, column: Int) -> Int {
  claim every item in @items {
    every cell in item.cells() { cell.column != column or cell.row < result }
  }

  claim result == 0 or any item in @items {
    any cell in item.cells() { cell.column == column and cell.row + 1 == result }
  }

  var height = 0
  for item in @items {
    for cell in item.cells() {
      if cell.column == column { height = max(height, cell.row + 1) }
    }
  }

  height
}

pub fn Item.is_inside(self) -> Bool {
  @cells().all(cell => 0 <= cell.column < columns and 0 <= cell.row < rows)
}

// Lets a thing that's laid out settle into the pack. Returns false if it would stick out.
pub fn Kit.pack(edit self, kind: Kind, aim: Aim) -> Bool {
  require @is_laid_out(kind)
  claim result == (old self).settled(kind, aim).is_inside()

  // It goes in from the top, so it never ends up under something that was already there.
  claim if result {
    @item(kind).place is :packed(_, _) and not has_anything_above(self, @item(kind))
  }

  claim if not result { identical(self, old self) }

  settled = @settled(kind, aim)
  if not settled.is_inside() { return false }
  @items[Int(kind)] = settled
  @came_out.clear()
  @stacking = proof_only(
    Stacking {
      count: @stacking.count + 1,
      turns: @stacking.turns.with_item_at(Int(kind), @stacking.count + 1),
    }
  )

  true
}

// Puts a thing on the ground. Returns false if it's covered, or on another square.
pub fn Kit.lay_out(edit self, kind: Kind) -> Bool {
  claim result
    == not (has_anything_above(old self, (old self).item(kind)) or (old self).is_left_behind(kind))
  claim if result { @is_laid_out(kind) } else { self == old self }

  if @is_covered(kind) or @is_left_behind(kind) { return false }
  if @item(kind).place is :packed(_, _) { @came_out.push(@item(kind)) }
  @items[Int(kind)].place = :lying(@here)
  true
}

pub fn Kit.hang(edit self, kind: Kind) {
  require @is_laid_out(kind)

  @items[Int(kind)].place = :dangling
}

pub fn Kit.wear(edit self, kind: Kind) {
  require @is_laid_out(kind)

  @items[Int(kind)].place = :worn
}

// Wets a thing, or dries it if `change` is negative. The pack is sealed, and hard things shed
// water.
pub fn Kit.wet(edit self, kind: Kind, change: Int) {
  edit item = @items[Int(kind)]
  if kind.is_soft() and item.place is not :packed(_, _) {
    item.water = gear.after_wetting(item.water, change)
  }
}

// Whatever was laid out stays behind.
pub fn Kit.carry_to(edit self, square: Square) { @here = square }
