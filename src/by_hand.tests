// A slow model of a plan's job, as README.md gives it: the least left dangling, then wanted thing 1
// on top, then wanted thing 2, and then the fewest minutes. It lets each thing fall in every order,
// column and turn, and shares only the shapes with the real search.
import ./gear { Cell, Fold, Kind }
import ./hike { Hike, Plan }

// Less is better, part by part. A wanted thing that isn't on top counts 1.
pub data Rank { dangling: Int, missed: [Int; 2], minutes: Int }

fn Rank.key(self) -> (Int, Int, Int, Int) { (@dangling, @missed[0], @missed[1], @minutes) }

data Thing { kind: Kind, shapes: List<List<Cell>>, minutes_in: Int, minutes_out: Int }

// `on_top` has the columns of each wanted thing that's uncovered, as bits.
data Pack { heights: [Int; 6], is_in: [Bool; 12], on_top: [Int; 2] }

type Model { things: List<Thing>, wanted: List<Kind>, seen: Set<Pack> = Set(), best: Rank }

// Puts a thing's cells on the pile, covering whatever is in their columns.
fn Pack.add(edit self, kind: Kind, cells: [Cell], wanted: [Kind]) {
  var columns = 0
  for cell in cells {
    @heights[cell.column] = max(@heights[cell.column], cell.row + 1)
    columns |= 1 << cell.column
  }

  @is_in[Int(kind)] = true
  for index, other in wanted {
    if (@on_top[index] & columns) != 0 { @on_top[index] = 0 }
    if other == kind { @on_top[index] = columns }
  }
}

fn Model.missed_in(self, pack: Pack) -> [Int; 2] {
  var missed = [0, 0]
  for index in 0..@wanted.size { missed[index] = Int(pack.on_top[index] == 0) }
  missed
}

fn Model.picked_by(self, bits: Int) -> List<Thing> {
  var chosen = List<Thing>()
  for index, thing in @things {
    if ((bits >> index) & 1) == 1 { chosen.push(thing) }
  }

  chosen
}

// The rank that putting in just these things would have, if no wanted thing got covered.
fn Model.hope_for(self, pack: Pack, chosen: [Thing]) -> Rank {
  var rank = Rank { dangling: 0, missed: @missed_in(pack), minutes: 0 }
  for thing in @things {
    is_in = chosen.any(other => other.kind == thing.kind)
    rank.minutes += if is_in { thing.minutes_in } else { thing.minutes_out }
    if not is_in { rank.dangling += thing.kind.cells }
    if is_in and @wanted.find(thing.kind) is some(index) { rank.missed[index] = 0 }
  }

  rank
}

// Tries every way of putting in all the chosen things, while that could still beat the best.
fn Model.explore(edit self, pack: Pack, chosen: [Thing], take hope: Rank) {
  for index, kind in @wanted {
    if pack.is_in[Int(kind)] { hope.missed[index] = @missed_in(pack)[index] }
  }

  needed = chosen.sum(thing => if pack.is_in[Int(thing.kind)] { 0 } else { thing.shapes[0].size })
  if hope.key() >= @best.key() or pack.heights.sum() + needed > 6 * 7 { return }
  if not @seen.add(pack) { return }
  if needed == 0 { @best = hope }
  for next in @moves_from(pack, chosen) { @explore(next, chosen, hope) }
}

fn Model.moves_from(self, pack: Pack, chosen: [Thing]) -> List<Pack> {
  var packs = List<Pack>()
  for thing in chosen {
    if pack.is_in[Int(thing.kind)] { continue }
    for shape in thing.shapes {
      for left in 0..=6 - gear.width(shape) {
        var lift = 0
        for cell in shape {
          lift = max(lift, pack.heights[left + cell.column] - cell.row)
        }

        if shape.any(cell => lift + cell.row >= 7) { continue }
        cells = shape.map(cell => Cell { column: left + cell.column, row: lift + cell.row })
        var next = pack
        next.add(thing.kind, cells, @wanted)
        packs.push(next)
      }
    }
  }

  packs
}

fn thing_for(walk: Hike, kind: Kind, chosen: Fold) -> Thing {
  item = walk.kit.item(kind)
  fold = if walk.body.warmth < 3000 { Fold.hasty } else { chosen }
  packing = if kind.swell > 0 and fold is :neat { 2 + kind.cells } else { 1 }
  (minutes_in, minutes_out) = match item.place {
    :dangling => (2 + packing, 0)
    :packed(_, _) => (2 + packing, 2 + 1)
    else => (packing, 1)
  }

  var shapes = List<List<Cell>>()
  for turns in 0..4 {
    shape = gear.shape(kind, item.wetness(), fold, turns)
    shapes.push_unique(shape.sorted_by(cell => (cell.column, cell.row)))
  }

  Thing { kind, shapes, minutes_in, minutes_out }
}

// The things that a plan has to decide about.
pub fn loose_things(walk: Hike, plan: Plan) -> List<Kind> {
  Kind.all.filter(kind => match walk.kit.item(kind).place {
    :packed(_, _) => plan.scope is :full
    :dangling => true
    :worn => false
    :lying(square) => square == walk.kit.here
  })
}

// The best that could be done by hand, if nothing changed size.
pub fn best_rank(walk: Hike, plan: Plan) -> Rank {
  var pack = Pack { heights: [0; 6], is_in: [false; 12], on_top: [0; 2] }
  if plan.scope is :quick {
    for layer in walk.kit.layout() {
      pack.add(layer.kind, walk.kit.item(layer.kind).cells(), plan.wanted)
    }
  }

  var model = Model {
    things: loose_things(walk, plan).map(kind => thing_for(walk, kind, plan.fold)),
    wanted: plan.wanted,
    best: Rank { dangling: 6 * 7 + 1, missed: [1, 1], minutes: 0 },
  }

  choices = List.filled_by(1 << model.things.size, bits => bits)
  for bits in choices.sorted_by(bits => model.hope_for(pack, model.picked_by(bits)).key()) {
    chosen = model.picked_by(bits)
    model.seen.clear()
    model.explore(pack, chosen, model.hope_for(pack, chosen))
  }

  model.best
}

pub fn cells_dangling(walk: Hike) -> Int { walk.kit.kinds_at(:dangling).sum(kind => kind.cells) }

// How well the job was really done.
pub fn rank_of(before: Hike, after: Hike, wanted: [Kind]) -> Rank {
  var missed = [0, 0]
  for index, kind in wanted {
    missed[index] =
      Int(after.kit.item(kind).place is not :packed(_, _) or after.kit.is_covered(kind))
  }

  Rank { dangling: cells_dangling(after), missed, minutes: after.time - before.time }
}
