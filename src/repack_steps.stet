// Works out the steps of a repack, for a player who doesn't want to place each thing. It knows a
// few old layouts, how things came out, and one rule of thumb. It has no idea what will be needed
// next.
import ./gear { Fold, Kind }
import ./kit { Aim, Item, Kit, Layer }

// Where to try a thing first: as an old layout held it, or in the room that it has just left.
pub type Spot = anywhere | aimed(Aim) | vacated(Item)

pub data Step { kind: Kind, spot: Spot }

// Tries each of the layouts, and then biggest first. The first that leaves the least outside wins.
pub fn from_layouts(carried: Kit, layouts: [List<Layer>], fold: Fold) -> List<Step> {
  proved require every layout in layouts { kit.has_each_once(layout) }
  claim is_whole_repack(carried, result)

  candidates = layouts.map(layout => following(carried, layout)) + [following(carried, [])]
  candidates.min_by(steps => cells_left_out(copy carried, steps, fold))
    else panic("biggest first is always a candidate")
}

// Undoes her digging, so that the last thing to come out is the first to go back.
pub fn retracing(carried: Kit) -> List<Step> {
  claim is_whole_repack(carried, result)
  claim if has_all_come_out(carried) { retraces(carried, result) }

  undone = carried.came_out.reversed().map(was => Step { kind: was.kind, spot: :vacated(was) })
  spec last = carried.came_out.size - 1
  prove undone.size == carried.came_out.size and every i in 0..undone.size {
    undone[i].spot == :vacated(carried.came_out[last - i])
      and undone[i].kind == carried.came_out[last - i].kind
  }

  prove every i in 0..carried.came_out.size { undone[last - i].kind == carried.came_out[i].kind }
  completed(carried, undone)
}

pub spec fn has_all_come_out(carried: Kit) -> Bool {
  every kind: Kind {
    not carried.is_laid_out(kind) or any was in carried.came_out { was.kind == kind }
  }
}

// Each step is for the room that its thing left, and the lower rooms are filled first.
pub spec fn retraces(carried: Kit, steps: [Step]) -> Bool {
  (every step in steps {
    step.spot is :vacated(was) and was.kind == step.kind and carried.came_out.has(was)
  }) and is_bottom_first(steps)
}

spec fn is_bottom_first(steps: [Step]) -> Bool {
  every j in 0..steps.size {
    every i in 0..j {
      steps[i].spot is :vacated(lower)
        and steps[j].spot is :vacated(upper)
        and kit.is_under(lower, upper)
    }
  }
}

// It has one step for each thing that's laid out, and no others.
pub spec fn is_whole_repack(carried: Kit, steps: [Step]) -> Bool {
  (every kind: Kind {
    carried.is_laid_out(kind) == any step in steps { step.kind == kind }
  }) and has_each_once(steps)
}

spec fn has_each_once(steps: [Step]) -> Bool {
  every j in 0..steps.size {
    every i in 0..j { steps[i].kind != steps[j].kind }
  }
}

fn following(carried: Kit, layout: [Layer]) -> List<Step> {
  claim if kit.has_each_once(layout) { is_whole_repack(carried, result) }

  completed(carried, layout.map(layer => Step { kind: layer.kind, spot: :aimed(layer.aim) }))
}

spec fn names_all_laid_out(carried: Kit, steps: [Step]) -> Bool {
  every kind: Kind {
    not carried.is_laid_out(kind) or any step in steps { step.kind == kind }
  }
}

// Keeps the steps for what's laid out, and adds any other things, biggest first.
fn completed(carried: Kit, remembered: [Step]) -> List<Step> {
  claim if has_each_once(remembered) { is_whole_repack(carried, result) }
  claim if names_all_laid_out(carried, remembered) and retraces(carried, remembered) {
    retraces(carried, result)
  }

  known = remembered.filter(step => carried.is_laid_out(step.kind))
  others = carried.laid_out().filter(kind => not known.any(step => step.kind == kind))
  spec unsorted = others
  biggest_first = others.sorted_by(kind => -gear.size(kind, carried.item(kind).wetness(), :neat))
  prove if has_each_once(remembered) { has_each_once(known) }
  prove kit.has_no_repeats(biggest_first)
  prove every kind: Kind {
    unsorted.has(kind)
      == (carried.is_laid_out(kind) and not any step in known { step.kind == kind })
  }

  prove every kind: Kind { biggest_first.has(kind) == unsorted.has(kind) }
  spec first = known
  prove if retraces(carried, remembered) { retraces(carried, known) }
  prove if names_all_laid_out(carried, remembered) { biggest_first.is_empty() }
  steps = known + biggest_first.map(kind => Step { kind, spot: :anywhere })
  prove steps.size == first.size + biggest_first.size
  prove every i in 0..first.size { steps[i].kind == first[i].kind }
  prove every i in first.size..steps.size { steps[i].kind == biggest_first[i - first.size] }
  prove if biggest_first.is_empty() { steps == first }
  prove every step in steps { carried.is_laid_out(step.kind) }
  steps
}

fn cells_left_out(take trial: Kit, steps: [Step], fold: Fold) -> Int {
  var left_out = 0
  for step in steps {
    is_in = aim_for(trial, step, fold) is some(aim) and trial.pack(step.kind, aim)
    if not is_in { left_out += step.kind.cells }
  }

  left_out
}

// Where it went before if it still fits there, and otherwise wherever is snuggest.
pub fn aim_for(carried: Kit, step: Step, fold: Fold) -> Aim? {
  claim if result is some(aim) {
    aim.fold == (if step.kind.is_soft() { fold } else { Fold.neat })
      and carried.settled(step.kind, aim).is_inside()
  }

  claim if result is none {
    has_no_room(carried, step.kind, if step.kind.is_soft() { fold } else { Fold.neat })
  }

  // A thing that hasn't grown goes back into the room that it left, or lower.
  claim if step.spot is :vacated(was)
      and was.kind == step.kind
      and kit.is_vacant(carried.items, was)
      and gear.size(step.kind, carried.item(step.kind).wetness(), fold) <= was.cells().size {
    result is some(aim) and is_no_higher(carried.settled(step.kind, aim), was)
  }

  own_fold = if step.kind.is_soft() { fold } else { Fold.neat }
  first_try: Aim? = match step.spot {
    :anywhere => none
    :aimed(before) => Aim { ..before, fold: own_fold }
    :vacated(was) => lined_up(carried, was, own_fold)
  }

  if first_try is some(aim) and carried.settled(step.kind, aim).is_inside() { return aim }
  snuggest(carried, step.kind, own_fold)
}

// Each of its cells is in or under one that it filled before.
pub spec fn is_no_higher(now: Item, was: Item) -> Bool {
  every cell in now.cells() {
    any former in was.cells() { cell.column == former.column and cell.row <= former.row }
  }
}

// Holds a thing so that each part of it is over the column where that part was.
fn lined_up(carried: Kit, was: Item, fold: Fold) -> Aim? {
  claim if kit.is_vacant(carried.items, was)
      and gear.size(was.kind, carried.item(was.kind).wetness(), fold) <= was.cells().size {
    result is some(aim)
      and is_no_higher(carried.settled(was.kind, aim), was)
      and carried.settled(was.kind, aim).is_inside()
  }

  :packed(aim, row) = was.place else return none
  wetness = carried.item(was.kind).wetness()
  then = gear.corner(was.kind, was.wetness(), aim.fold, aim.turns)
  now = gear.corner(was.kind, wetness, fold, aim.turns)
  lined = Aim { column: aim.column + now.column - then.column, turns: aim.turns, fold }
  proof if kit.is_vacant(carried.items, was)
      and gear.size(was.kind, wetness, fold) <= was.cells().size {
    gear.smaller_lies_within(was.kind, aim.turns, wetness, fold, was.wetness(), aim.fold)
    settles_within(carried, was, lined, row + now.row - then.row)
  }

  lined
}

// If a thing would lie within a vacant room at some height, it comes to rest there or lower.
proof fn settles_within(carried: Kit, was: Item, aim: Aim, row: Int) {
  require kit.is_vacant(carried.items, was)
  require every cell in gear.shape(
    was.kind,
    carried.item(was.kind).wetness(),
    aim.fold,
    aim.turns,
  ) {
    any former in was.cells() {
      former.column == aim.column + cell.column and former.row == row + cell.row
    }
  }

  claim is_no_higher(carried.settled(was.kind, aim), was)
    and carried.settled(was.kind, aim).is_inside()

  shape = gear.shape(was.kind, carried.item(was.kind).wetness(), aim.fold, aim.turns)
  rested = carried.settled(was.kind, aim)
  :packed(_, rest) = rested.place else return
  prove rested.cells().size == shape.size and every i in 0..shape.size {
    rested.cells()[i].column == aim.column + shape[i].column
      and rested.cells()[i].row == rest + shape[i].row
  }

  prove rest <= row
  prove every cell in rested.cells() { cell.row >= 0 }
}

// It would stick out, however it was turned and whichever column it was let go in.
pub spec fn has_no_room(carried: Kit, kind: Kind, fold: Fold) -> Bool {
  every turns in 0..4 {
    every column in 0..kit.columns {
      not carried.settled(kind, Aim { column, turns, fold }).is_inside()
    }
  }
}

// The aim that shuts in the fewest empty cells, and then lies lowest. It's none if nothing fits.
pub fn snuggest(carried: Kit, kind: Kind, fold: Fold) -> Aim? {
  claim if result is some(aim) { aim.fold == fold and carried.settled(kind, aim).is_inside() }
  claim if result is none { has_no_room(carried, kind, fold) }

  var fitting = List<(Aim, Item)>()
  for turns in 0..4 {
    for column in 0..kit.columns {
      // The prover finds this by itself, but slowly.
      invariant not fitting.is_empty() or every tried in 0..column {
        not carried.settled(kind, Aim { column: tried, turns, fold }).is_inside()
      }

      aim = Aim { column, turns, fold }
      settled = carried.settled(kind, aim)
      if settled.is_inside() { fitting.push((aim, settled)) }
    }
  }

  (aim, _) = try fitting.min_by(((_, settled)) => looseness(carried, settled))
  aim
}

fn looseness(carried: Kit, settled: Item) -> (Int, Int) {
  cells = settled.cells()
  var spanned = 0
  for column in 0..kit.columns {
    top = cells.filter(cell => cell.column == column).map(cell => cell.row).max() else continue
    spanned += top + 1 - carried.height_of(column)
  }

  (spanned - cells.size, cells.sum(cell => cell.row))
}
