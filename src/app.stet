// The state of the interface, and what each key does to it.
import extra/tui { Key }
import ./gear { Kind }
import ./hike { Hike }
import ./kit { Aim }
import ./repacking
import ./square { Direction }

// While `aiming`, the selected thing is held over the pack.
pub type Screen = moor | gear | aiming(Aim)

pub data App {
  seed: u32,
  hike: Hike,
  shows_help: Bool = false,
  screen: Screen = :moor,
  selected: Kind = :tent,
  // Where the notes that came from the last action begin, in the journal.
  first_new_note: Int = 0,
  // Why the last key did nothing.
  notice: Text = "",
  // The last key, if it did nothing. The next key may confirm it.
  last_key: Key? = none,
  has_quit: Bool = false,
}

pub fn App.new(seed: u32) -> App { App { seed, hike: Hike.new(seed) } }

pub table letter_of(kind: Kind) -> Char {
  :tent    => 't'
  :bag     => 'b'
  :jumper  => 'j'
  :coat    => 'c'
  :towel   => 'o'
  :socks   => 'k'
  :map     => 'm'
  :stove   => 's'
  :food    => 'f'
  :wellies => 'w'
  :lamp    => 'l'
  :aid     => 'a'
}

table direction_of(key: Key) -> Direction? {
  :up    => :north
  :right => :east
  :down  => :south
  :left  => :west
  else   => none
}

pub fn App.press(edit self, key: Key) {
  claim if old @hike.ending is none { is_fair_key(old @hike, @hike, key) }

  // A key that shows a notice has cost her nothing.
  claim if old @hike.ending is none and not @notice.is_empty() { identical(@hike, old @hike) }

  // She never gives up a walk, or leaves gear, unless the screen has just asked whether to.
  claim if old @hike.ending is none {
    (@has_quit == old @has_quit or old @notice == "Press q again to give up the walk.")
      and (@hike.kit.here == old @hike.kit.here
        or (old @hike).kit.laid_out().is_empty()
        or old @notice == "Gear is still laid out! Press r to repack, or y to walk on without it.")
  }

  if @shows_help or key is :char('?') {
    (@shows_help, @last_key, @notice) = (not @shows_help, none, "")
    return
  }

  if @hike.ending is not none { return @act_after_ending(key) }
  (time, notes) = (@hike.time, @hike.journal.size)
  @notice = ""
  @act_on(key) catch refusal { @notice = refusal.message }
  has_acted = @hike.time != time or @hike.journal.size != notes
  if has_acted { @first_new_note = notes }
  @last_key = if has_acted { none } else { key }
}

// What one key may do to a walk that isn't over.
spec fn is_fair_key(before: Hike, after: Hike, key: Key) -> Bool {
  (from, to) = (before.kit.here, after.kit.here)
  (to.x - from.x).abs() + (to.y - from.y).abs() <= 1
    and hike.leaves_things_where_they_fell(before.kit, after.kit)
    // Only y walks away from gear.
    and (to == from or key is :char('y') or every kind: Kind { not before.kit.is_laid_out(kind) })
}

// g and n mean nothing during a walk, so a key that was typed ahead can't start another.
fn App.act_after_ending(edit self, key: Key) {
  match key {
    :char('g') => self = App.new(@seed)
    :char('n') => self = App.new(@seed +% 1)
    :char('q') => @has_quit = true
    else => {}
  }
}

fn App.act_on(edit self, key: Key) {
  claim is_fair_key(old @hike, @hike, key)
  claim if fails or @notice != old @notice { identical(@hike, old @hike) }

  if @screen is :aiming(aim) { return @act_on_aim(key, aim) }
  if Kind.all.first_where(kind => key == :char(letter_of(kind))) is some(kind) {
    return @choose(kind)
  }

  match key {
    :char('r') => @repack(:neat)
    :char('x') => @repack(:hasty)
    :char('e') => @hike.lay_out_everything()
    :char('d') => @hike.lay_out_wet_things()
    :char('z') => @hike.wait()
    :char('q') if @last_key == key => @has_quit = true
    :char('q') => @notice = "Press q again to give up the walk."
    _ if @screen is :moor => @act_on_moor(key)
    else => @act_on_gear(key)
  }
}

// A thing's letter first shows what it would take to reach it, and then uses it.
fn App.choose(edit self, kind: Kind) {
  if @screen is :gear and @selected == kind { return @use_selected() }
  (@screen, @selected) = (:gear, kind)
}

fn App.use_selected(edit self) {
  @hike.use(@selected)
  if @hike.kit.laid_out().is_empty() { @screen = :moor }
}

fn App.repack(edit self, fold: gear.Fold) {
  @hike.repack(fold)
  @screen = :moor
}

fn App.act_on_moor(edit self, key: Key) {
  if key is :char(' ') | :tab | :enter { @screen = :gear }

  // It takes a different key to leave gear behind, so that an arrow that's held down can't do it.
  if key is :char('y') and @last_key is some(arrow) and direction_of(arrow) is some(confirmed) {
    return @hike.walk(confirmed)
  }

  direction = direction_of(key) else return
  if not @hike.kit.laid_out().is_empty() {
    @notice = "Gear is still laid out! Press r to repack, or y to walk on without it."
    return
  }

  @hike.walk(direction)
}

fn App.act_on_gear(edit self, key: Key) {
  match key {
    :up => @select_next(-1)
    :down => @select_next(1)
    :enter => @use_selected()
    :char('u') => @hike.reach(@selected)
    :char('p') => @take_aim()
    :char('h') => @hike.hang(@selected)
    :char(' ') | :tab | :escape => @screen = :moor
    else => {}
  }
}

fn App.select_next(edit self, step: Int) {
  @selected = Kind.all[(Int(@selected) + step).floor_mod(Kind.all.size)]
}

// It starts where it would be snuggest, so choosing an order takes only a few keys.
fn App.take_aim(edit self) {
  @hike.reach(@selected)
  fold = @hike.possible_fold(@selected, :neat)
  @hold(repacking.snuggest(@hike.kit, @selected, fold) else Aim { column: 0, turns: 0, fold })
}

// Holds the selected thing like this, pushed in from the pack's sides if it would cross them.
fn App.hold(edit self, aim: Aim) {
  shape = gear.shape(@selected, @hike.kit.item(@selected).wetness(), aim.fold, aim.turns)
  @screen = :aiming(Aim { ..aim, column: aim.column.clamp(0, kit.columns - gear.width(shape)) })
}

fn App.act_on_aim(edit self, key: Key, aim: Aim) {
  match key {
    :left => @hold(Aim { ..aim, column: aim.column - 1 })
    :right => @hold(Aim { ..aim, column: aim.column + 1 })
    :up => @hold(Aim { ..aim, turns: (aim.turns + 1) % 4 })
    :char('f') => {
      other = if aim.fold is :neat { gear.Fold.hasty } else { gear.Fold.neat }
      @hold(Aim { ..aim, fold: @hike.possible_fold(@selected, other) })
    }
    :down | :enter => {
      @hike.pack(@selected, aim)
      @select_laid_out()
    }
    :char('h') => {
      @hike.hang(@selected)
      @select_laid_out()
    }
    :escape | :char(' ') | :char('q') => @screen = :gear
    else => {}
  }
}

// Moves on to the next thing that's laid out, or back to the moor if there's none.
fn App.select_laid_out(edit self) {
  next = @hike.kit.laid_out().first() else {
    @screen = :moor
    return
  }

  (@screen, @selected) = (:gear, next)
}
