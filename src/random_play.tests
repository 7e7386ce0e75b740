// Presses keys at random, and checks the rules in NOTES.md after each. The checks look only at the
// cells and squares that things are in, and use none of the pack's own rules.
import random
import extra/term_ui as ui
import extra/tui { Key }
import ./app { App }
import ./gear { Cell, Kind }
import ./hike { Hike }
import ./kit { Item }
import ./view

fn keys() -> List<Key> {
  var all: List<Key> = [:up, :up, :down, :down, :left, :enter, :escape, :tab, :home]
  all.grow_by(14, :right)
  for letter in "tbjcoksfwlamuphhrrrrxdezyy  ?".chars { all.push(:char(letter)) }
  all
}

fn expect_sound_pack(walk: Hike) {
  expect walk.kit.items.map(item => item.kind) == Kind.all
  cells = walk.kit.items.flat_map(item => item.cells())
  expect Set.of(cells).size == cells.size
  expect cells.all(cell => 0 <= cell.column < 6 and 0 <= cell.row < 7)
  for item in walk.kit.items {
    :packed(aim, _) = item.place else continue
    steps = Int(item.water >= 200) + Int(item.water >= 700) + Int(aim.fold == :hasty)
    expect item.cells().size == item.kind.cells + steps * item.kind.swell
  }
}

fn is_above(upper: Item, lower: Item) -> Bool {
  upper.cells()
    .any(top => lower.cells().any(cell => cell.column == top.column and cell.row < top.row))
}

fn expect_fair_move(before: Hike, after: Hike) {
  for was in before.kit.items {
    now = after.kit.item(was.kind)
    if was.place is :lying(square) and square != before.kit.here { expect now.place == was.place }
    if now.place is :lying(square) and now.place != was.place { expect square == before.kit.here }
    if was.place is :packed(_, _) and now != was {
      for other in before.kit.items.filter(
        other => other.kind != was.kind and is_above(other, was)
      ) {
        expect after.kit.item(other.kind).place is not :packed(_, _)
      }
    }
  }

  (from, to) = (before.kit.here, after.kit.here)
  expect (to.x - from.x).abs() + (to.y - from.y).abs() <= 1 and after.moor.is_walkable(to)
}

test "the rules hold whatever is pressed, and every screen can be drawn" {
  seed = each(0..40)
  choices = keys()
  var game = App.new(u32(seed)), rng = random.new(seed), session = ui.Session.new((80 + seed, 24))
  while game.hike.ending is none {
    before = copy game.hike
    game.press(choices[rng.below(choices.size)])
    expect_sound_pack(game.hike)
    expect_fair_move(before, game.hike)

    // A key that's refused costs nothing.
    if not game.notice.is_empty() {
      expect game.hike.time == before.time
      expect game.hike.kit.items == before.kit.items and game.hike.kit.here == before.kit.here
    }

    _ = session.render((edit provider) => with ui.View = edit provider { view.show(edit game) })
  }
}
