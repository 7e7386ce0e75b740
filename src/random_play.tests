// Presses keys at random, and checks the rules in NOTES.md after each. The checks look only at the
// cells and squares that things are in, and use none of the pack's own rules.
import random { Rng }
import extra/tui { Key }
import ./app { App }
import ./body
import ./gear { Cell, Kind }
import ./hike { Hike }
import ./kit { Item }
import ./legibility
import ./routes { Routes }
import ./square { Direction, Square }
import ./weather
import ./window { Window }

fn keys() -> List<Key> {
  var all: List<Key> = [:up, :up, :down, :down, :left, :enter, :escape, :tab, :home]
  all.grow_by(14, :right)
  for letter in "tbjcoksfwlamuphhrrrrxdezyy  ?".chars { all.push(:char(letter)) }
  all
}

fn expect_sound_pack(walk: Hike) {
  expect walk.kit.items.map(item => item.kind) == Kind.all
  cells = walk.kit.items.flat_map(item => item.cells())
  expect Set.of(cells).size == cells.size
  expect cells.all(cell => 0 <= cell.column < 6 and 0 <= cell.row < 7)
  for item in walk.kit.items {
    :packed(aim, _) = item.place else continue
    steps = Int(item.water >= 200) + Int(item.water >= 700) + Int(aim.fold == :hasty)
    expect item.cells().size == item.kind.cells + steps * item.kind.swell
  }
}

fn is_above(upper: Item, lower: Item) -> Bool {
  upper.cells()
    .any(top => lower.cells().any(cell => cell.column == top.column and cell.row < top.row))
}

fn expect_fair_move(before: Hike, after: Hike) {
  for was in before.kit.items {
    now = after.kit.item(was.kind)
    is_out_of_reach = was.place != :lying(before.kit.here) or after.kit.here != before.kit.here
    if was.place is :lying(_) and is_out_of_reach { expect now.place == was.place }
    if now.place is :lying(square) and now.place != was.place { expect square == before.kit.here }
    if was.place is :packed(_, _) and now != was {
      for other in before.kit.items.filter(
        other => other.kind != was.kind and is_above(other, was)
      ) {
        expect after.kit.item(other.kind).place is not :packed(_, _)
      }
    }
  }

  (from, to) = (before.kit.here, after.kit.here)
  expect (to.x - from.x).abs() + (to.y - from.y).abs() <= 1 and after.moor.is_walkable(to)
}

// What has to happen in some of the walks, or the checks would pass without having been tried.
type Event =
  | refusal
  | overflow
  | gear_left
  | tear
  | return_for_gear
  | return_for_torn_gear
  | splash
  | stopped_by_spate
  | wading_in_spate
  | night_in_tent
  | caught_train
  | missed_train
  | rescued

type Player {
  window: Window,
  rng: Rng,
  // What has been pulled off, and not yet picked up.
  torn_off: Set<Kind> = Set(),
  events: Set<Event> = Set(),
  ways: Routes = Routes {},
}

fn Player.new(seed: Int) -> Player {
  palette = legibility.palettes[seed / 3 % 3]
  Player { window: Window(App.new(u32(seed)), (80 + seed, 24), palette), rng: random.new(seed) }
}

fn Player.is_walking(self) -> Bool { @window.game.hike.ending is none }

fn Player.press(edit self, key: Key) {
  if not @is_walking() { return }
  before = copy @window.game.hike
  @window.game.press(key)
  expect_sound_pack(@window.game.hike)
  expect_fair_move(before, @window.game.hike)
  expect_spate_kept(before, @window.game.hike)

  // A key that's refused costs nothing.
  if @window.game.notice is not none {
    expect @window.game.hike.time == before.time
    expect @window.game.hike.kit.items == before.kit.items
      and @window.game.hike.kit.here == before.kit.here
    @events.add(:refusal)
  }

  @note_events(before)
  frame = @window.frame()
  expect legibility.readable_text(frame, @window.palette) == frame.text()
  expect_bad_news_shown(before, @window.game.hike, frame.text())
  expect_true_river_news(before, @window.game.hike, frame.text())
  if @window.game.screen is :gear and not @window.game.shows_help {
    expect_way_marked(@window.game, frame.text())
  }

  if @is_walking() and @window.game.screen is :moor and not @window.game.shows_help {
    @expect_rivers_shown_truly(frame.text())
  }
}

// Whether it has rained hard at any minute from two hours ago until now.
fn has_rained_lately(walk: Hike) -> Bool {
  List.filled_by(121, ago => walk.weather.at(walk.time - ago)).has(:rain)
}

fn is_wading(walk: Hike) -> Bool { walk.moor.at(walk.kit.here) is :river }

// She never gets into a river that was up, and the journal has told of each rise and fall once.
fn expect_spate_kept(before: Hike, after: Hike) {
  if is_wading(after) and not is_wading(before) { expect not has_rained_lately(before) }
  news = after.journal.filter(note => note.text.starts_with("The rivers"))
  for index, note in news {
    expect note.text == ["The rivers rise.", "The rivers fall."][index % 2]
  }

  expect (news.size % 2 == 1) == has_rained_lately(after)
}

table sign(direction: Direction) -> Str {
  :north => "↑"
  :east  => "→"
  :south => "↓"
  :west  => "←"
}

// Tries each step into a river on a copy, and compares that with the step times and the map.
fn Player.expect_rivers_shown_truly(edit self, screen: Str) {
  walk = @window.game.hike
  for direction in Direction.all {
    next = walk.kit.here.toward(direction)
    if not walk.moor.is_walkable(next) or walk.moor.at(next) is not :river { continue }
    var tried = copy walk
    tried.walk(direction) catch _ {}
    (can_step, is_up) = (tried.time > walk.time, has_rained_lately(walk))
    expect can_step == (is_wading(walk) or not is_up)
    if is_up {
      @events.add(if can_step { :wading_in_spate } else { :stopped_by_spate })
    }

    rows = screen.lines()
    if not walk.is_lost() { expect rows[2].contains(sign(direction)) == can_step }

    // Bad news may hide the foot of the map.
    map_end = rows.find_where(row => row.starts_with(" warmth")) else panic("it's always shown")
    if max(next.y, walk.kit.here.y) + 3 >= map_end { continue }
    her = rows[walk.kit.here.y + 3].char_list().find('@') else panic("she's on the map")
    column = her + 2 * direction.dx
    drawn = rows[next.y + 3].char_list()[column..column + 2]
    expect drawn.has('§') == is_up and drawn.has('~') == (not is_up)
  }
}

// The rows that have a star are those of the things that she lays out if she does reach for it.
fn expect_way_marked(game: App, screen: Str) {
  var after = copy game.hike
  after.reach(game.selected) catch _ {}
  if after.ending is not none { return }
  for kind in Kind.all {
    label = "{app.letter_of(kind)} {kind.title}"
    comes_out_first =
      kind != game.selected and after.kit.is_laid_out(kind) and not game.hike.kit.is_laid_out(kind)
    expect screen.contains("*{label}") == (comes_out_first and screen.contains(label))
  }
}

// A note may be wrapped anywhere between its words.
fn expect_bad_news_shown(before: Hike, after: Hike, screen: Str) {
  for note in after.journal[before.journal.size..].filter(note => note.news is :bad) {
    expect screen.words().list().join(" ").contains(note.text)
  }
}

// The last that's shown about the rivers is true, and something is if they've just risen or fallen.
fn expect_true_river_news(before: Hike, after: Hike, screen: Str) {
  shown = screen.words().list().join(" ").split_text("The rivers ")
  if shown.size > 1 {
    expect shown[shown.size - 1].starts_with(
      if has_rained_lately(after) { "rise." } else { "fall." }
    )
  } else {
    expect not after.journal[before.journal.size..].any(note => note.text.starts_with("The rivers"))
  }
}

fn Player.note_events(edit self, before: Hike) {
  after = @window.game.hike
  has_moved = after.kit.here != before.kit.here
  for was in before.kit.items {
    now = after.kit.item(was.kind)
    if not has_moved {
      if now.place is not :lying(_) { _ = @torn_off.swap_remove(was.kind) }
    } else if was.place == :lying(before.kit.here) {
      @events.add(:gear_left)
    } else if was.place == :lying(after.kit.here) {
      @events.add(if @torn_off.has(was.kind) { :return_for_torn_gear } else { :return_for_gear })
    } else if was.place is :dangling and now.place is :lying(_) {
      @torn_off.add(was.kind)
      @events.add(:tear)
    } else if was.place is :dangling
        and was.kind.is_soft()
        and after.moor.at(after.kit.here) is :river {
      @events.add(:splash)
    }
  }

  has_slept_until_dawn =
    after.time - before.time >= 6 * weather.hour and after.time % weather.day == weather.dawn
  if has_slept_until_dawn and after.is_tent_up { @events.add(:night_in_tent) }
  news = after.journal[before.journal.size..]
  if news.any(note => note.text.contains("Left dangling")) { @events.add(:overflow) }
  match after.ending {
    some(:caught_train) => @events.add(:caught_train)
    some(:missed_train) => @events.add(:missed_train)
    some(:rescued) => @events.add(:rescued)
    none => {}
  }
}

fn Player.press_at_random(edit self) {
  choices = keys()
  @press(choices[@rng.below(choices.size)])
}

// Closes the help, puts down whatever she's holding, and closes the gear list.
fn Player.show_moor(edit self) {
  while @is_walking() and (@window.game.shows_help or @window.game.screen is not :moor) {
    @press(:escape)
  }
}

fn Player.use(edit self, kind: Kind) {
  @show_moor()
  for _ in 0..2 { @press(:char(app.letter_of(kind))) }
}

table arrow(direction: Direction) -> Key {
  :north => :up
  :east  => :right
  :south => :down
  :west  => :left
}

// She usually repacks first, and sometimes walks away from her gear.
fn Player.head_for(edit self, goal: Square, steps: Int) {
  if not @window.game.hike.kit.laid_out().is_empty() and @rng.chance(0.9) {
    @show_moor()
    @press(:char(if @rng.chance(0.7) { 'r' } else { 'x' }))
  }

  @show_moor()
  for _ in 0..steps {
    if @window.game.hike.kit.here == goal { return }
    step = @ways.best_step(@window.game.hike, goal) else return @press(:char('z'))
    @press(arrow(step))
    if @window.game.notice is not none { @press(:char('y')) }
  }
}

fn Player.set_worn(edit self, kind: Kind, is_worn: Bool) {
  if @window.game.hike.is_wearing(kind) != is_worn { @use(kind) }
}

// Does what a player might do next, since random keys alone never get far.
fn Player.run_an_errand(edit self, goes_back: Bool) {
  walk = copy @window.game.hike
  if walk.is_dark() and walk.time < 2 * weather.day + weather.dawn {
    @use(:tent)
    if @window.game.hike.is_tent_up {
      @set_worn(:coat, false)
      @use(:towel)
      @use(:bag)
    }
  }

  sky = @window.game.hike.sky()
  if sky.is_falling() or sky is :clear { @set_worn(:coat, sky.is_falling()) }
  if walk.body.is_shivering() {
    @use(if walk.is_wearing(:jumper) { :stove } else { :jumper })
  }

  if walk.body.energy < 35 * body.percent { @use(:food) }
  if walk.body.is_sweating(walk.conditions(:walking)) { @set_worn(:jumper, false) }
  if walk.body.is_limping { @use(:aid) }
  dropped = walk.kit.items.filter_map(item => match item.place {
    :lying(square) if goes_back and 0 < walk.kit.here.x - square.x <= 4 => square
    else => none
  })

  @head_for(dropped.first() else walk.moor.finish, 2)
}

test "the rules hold whatever is pressed, and every screen can be drawn" {
  var player = Player.new(each(0..40))
  while player.is_walking() { player.press_at_random() }
}

// A night has more news than the journal has room for. The next key takes back any borrowed rows.
test "the rules hold when she wakes from a night in the tent" {
  var player = Player.new(each(0..40))
  for letter in "ccjjr{"z".repeat(20)}ttbb r".chars { player.press(:char(letter)) }
}

test "the rules hold on walks that get as far as tears, rivers, nights out and the train" {
  set_time_limit(480s)
  var events = List<Event>()
  for seed in 0..46 {
    var player = Player.new(seed)

    // Some players fumble more than others, and few catch the train. So the last ten just hurry.
    is_hurrying = seed >= 36
    fumbles = if is_hurrying { 0 } else { [5, 30, 70][seed % 3] }
    while player.is_walking() {
      while player.rng.below(100) < fumbles { player.press_at_random() }
      player.run_an_errand(goes_back: seed % 2 == 0 and not is_hurrying)
    }

    events.extend(player.events.keys())
  }

  // Each happens in at least two walks.
  expect Event.all.filter(event => events.count(each => each == event) < 2) == []
}
