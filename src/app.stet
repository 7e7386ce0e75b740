// The state of the interface, and what each key does to it.
import extra/tui { Key }
import ./gear { Kind, Wanted }
import ./hike { Ending, Hike, Plan, Refusal }
import ./kit { Aim }
import ./repack_steps
import ./square { Direction }

// What the player has open during a walk. While `aiming`, the selected thing is held over the pack.
pub type Screen = moor | gear | aiming(Aim) | preview(Preview)

// What the player sees, and so what a key acts on.
pub type Showing = help | ending(Ending) | walk(read Screen)

// Why a key did nothing. Only the very next key can confirm it.
pub type Notice = refused(Refusal) | confirm_quitting | confirm_leaving(Direction)

pub fn Notice.message(self) -> Str {
  match self {
    :refused(refusal) => refusal.message
    :confirm_quitting => "Press q again to give up the walk."
    :confirm_leaving(_) => "Gear is still laid out! Press r to repack, or y to walk on without it."
  }
}

// A plan, and the walk as it would be once she had followed it. Closing it goes back to the gear
// list if it was opened there, and otherwise to the map.
pub data Preview { plan: Plan, after: Hike, is_from_gear: Bool }

// Whether the plan would move nothing, or is a quick one that would only put things back where they
// are, as when she unties a thing, finds that it has swollen and hangs it again.
pub fn Preview.is_idle(self, walk: Hike) -> Bool {
  claim if @plan.scope is :quick and @after.ending is none and is_all_in_place(walk, @after) {
    result
  }

  // No other plan is skipped.
  claim if result and @after.time != walk.time {
    @plan.scope is :quick and @after.ending is none and is_all_in_place(walk, @after)
  }

  // Every move takes time.
  if @after.time == walk.time { return true }
  @plan.scope is :quick
    and @after.ending is none
    and walk.kit.items.all(item => @after.kit.item(item.kind).place == item.place)
}

pub data App {
  seed: u32,
  hike: Hike,
  shows_help: Bool = false,
  screen: Screen = :moor,
  selected: Kind = :tent,
  wanted: Wanted = [],
  // Where the notes that came from the last action begin, in the journal.
  first_new_note: Int = 0,
  // Whether the last key was the one that did that action.
  has_just_acted: Bool = false,
  notice: Notice? = none,
  has_quit: Bool = false,
}

pub fn App.new(seed: u32) -> App {
  claim result.wanted.is_empty() and result.has_true_preview()

  App { seed, hike: Hike.new(seed) }
}

// The help covers everything, and the walk's ending replaces whatever screen was open.
pub fn App.showing(self) -> Showing {
  if @shows_help { return :help }
  if @hike.ending is some(ending) { :ending(ending) } else { :walk(@screen) }
}

pub table letter_of(kind: Kind) -> Char {
  :tent    => 't'
  :bag     => 'b'
  :jumper  => 'j'
  :coat    => 'c'
  :towel   => 'o'
  :socks   => 'k'
  :map     => 'm'
  :stove   => 's'
  :food    => 'f'
  :wellies => 'w'
  :lamp    => 'l'
  :aid     => 'a'
}

table direction_of(key: Key) -> Direction? {
  :up    => :north
  :right => :east
  :down  => :south
  :left  => :west
  else   => none
}

pub fn App.press(edit self, key: Key) {
  claim if old @hike.ending is none { is_fair_key(old @hike, @hike, key, old @notice) }

  // A key that shows a notice has cost her nothing.
  claim if old @hike.ending is none and @notice is not none { identical(@hike, old @hike) }

  // A walk is only given up by a q, when the screen has just asked for one.
  claim if old @hike.ending is none and not old @has_quit and @has_quit {
    key is :char('q') and old @notice == :confirm_quitting
  }

  // A question never outlasts the key that raised it.
  claim is_raised_by(@notice, key)

  // Wanting things and looking at plans never changes the walk.
  claim if key is :char('+' | 'v') or (old @screen is :preview(_) and key is not :enter) {
    if old @hike.ending is none { identical(@hike, old @hike) }
  }

  // An open preview is always of the walk as it is now, and Enter brings about just that.
  claim if (old self).has_true_preview() { @has_true_preview() }
  claim if (old self).has_true_preview() and old @screen is :preview(preview) and key is :enter {
    if old @hike.ending is none and not old @shows_help and not preview.is_idle(old @hike) {
      identical(@hike, preview.after)
    } else {
      identical(@hike, old @hike)
    }
  }

  // A quick plan never costs her anything just to leave every thing where it was.
  claim if (old self).has_true_preview() and old @screen is :preview(preview) and key is :enter {
    if preview.plan.scope is :quick and @hike.ending is none and is_all_in_place(old @hike, @hike) {
      identical(@hike, old @hike)
    }
  }

  shown = @notice.take()
  @has_just_acted = false

  // This comes first, since a small window may have asked it over the help or a thing that's held.
  if key is :char('q') and shown == :confirm_quitting {
    @has_quit = true
    return
  }

  match @showing() {
    :help => @shows_help = false
    :ending(_) | :walk(_) if key is :char('?') => @shows_help = true
    :ending(_) => @act_after_ending(key)
    :walk(_) => {
      (time, notes) = (@hike.time, @hike.journal.size)
      @act_on(key, shown) catch refusal { @notice = :refused(refusal) }
      @has_just_acted = @hike.time != time or @hike.journal.size != notes
      if @has_just_acted { @first_new_note = notes }
    }
  }
}

// While the window is too small to show the game, all that she can do is give up.
pub fn App.press_unseen(edit self, key: Key) {
  claim @has_quit
    == (old @has_quit
      or (key is :char('q') and (old @notice == :confirm_quitting or @hike.ending is not none)))
  claim is_raised_by(@notice, key)

  if key is not :char('q') { return @withdraw_question() }
  if @notice == :confirm_quitting or @hike.ending is not none { @has_quit = true }
  @notice = :confirm_quitting
}

pub fn App.withdraw_question(edit self) {
  if @notice is some(:confirm_quitting | :confirm_leaving(_)) { @notice = none }
}

spec fn App.has_true_preview(self) -> Bool {
  @screen is not :preview(preview) or identical(preview.after, @hike.after_following(preview.plan))
}

spec fn is_all_in_place(before: Hike, after: Hike) -> Bool {
  every kind: Kind { after.kit.item(kind).place == before.kit.item(kind).place }
}

// What one key may do to a walk that isn't over.
spec fn is_fair_key(before: Hike, after: Hike, key: Key, shown: Notice?) -> Bool {
  (from, to) = (before.kit.here, after.kit.here)
  (to.x - from.x).abs() + (to.y - from.y).abs() <= 1
    and hike.leaves_things_where_they_fell(before.kit, after.kit)
    // Only y walks away from gear, and only when the screen has just asked for it.
    and (to == from
      or (key is :char('y') and shown is some(:confirm_leaving(_)))
      or every kind: Kind { not before.kit.is_laid_out(kind) })
}

spec fn is_raised_by(notice: Notice?, key: Key) -> Bool {
  match notice {
    some(:confirm_quitting) => key is :char('q')
    some(:confirm_leaving(direction)) => direction_of(key) == direction
    else => true
  }
}

// g and n mean nothing during a walk, so a key that was typed ahead can't start another.
fn App.act_after_ending(edit self, key: Key) {
  match key {
    :char('g') => self = App.new(@seed)
    :char('n') => self = App.new(@seed +% 1)
    :char('q') => @has_quit = true
    else => {}
  }
}

fn App.act_on(edit self, key: Key, shown: Notice?) {
  claim is_fair_key(old @hike, @hike, key, shown)
  claim @has_quit == old @has_quit
  claim @notice == old @notice or is_raised_by(@notice, key)
  claim if fails or @notice != old @notice { identical(@hike, old @hike) }

  if @screen is :preview(preview) { return @act_on_preview(key, preview) }
  if @screen is :aiming(aim) { return @act_on_aim(key, aim) }
  if Kind.all.first_where(kind => key == :char(letter_of(kind))) is some(kind) {
    return @choose(kind)
  }

  match key {
    :char('r') => @repack(:neat)
    :char('x') => @repack(:hasty)
    :char('v') => @open_preview(Plan { wanted: @wanted }, is_from_gear: @screen is :gear)
    :char('e') => @hike.lay_out_everything()
    :char('d') => @hike.lay_out_wet_things()
    :char('z') => @hike.wait()
    :char('q') => @notice = :confirm_quitting
    _ if @screen is :moor => @act_on_moor(key, shown)
    else => @act_on_gear(key)
  }
}

// A thing's letter first shows what it would take to reach it, and then uses it.
fn App.choose(edit self, kind: Kind) {
  if @screen is :gear and @selected == kind { return @use_selected() }
  (@screen, @selected) = (:gear, kind)
}

fn App.use_selected(edit self) {
  @hike.use(@selected)
  if @hike.kit.laid_out().is_empty() { @screen = :moor }
}

fn App.repack(edit self, fold: gear.Fold) {
  @hike.repack(fold)
  @screen = :moor
}

fn App.open_preview(edit self, plan: Plan, is_from_gear: Bool) {
  @screen = :preview(Preview { plan, after: @hike.after_following(plan), is_from_gear })
}

fn App.act_on_preview(edit self, key: Key, preview: Preview) {
  (plan, is_from_gear) = (preview.plan, preview.is_from_gear)
  match key {
    :char('e') => @open_preview(Plan { ..plan, scope: plan.scope.other() }, is_from_gear)
    :char('f') => @open_preview(Plan { ..plan, fold: plan.fold.other() }, is_from_gear)
    :enter if not preview.is_idle(@hike) => {
      @hike.follow(plan)
      @screen = :moor
    }
    :enter | :escape | :char(' ') | :char('v') | :char('q') => @screen = if is_from_gear {
      :gear
    } else {
      :moor
    }
    else => {}
  }
}

fn App.act_on_moor(edit self, key: Key, shown: Notice?) {
  if key is :char(' ') | :tab | :enter { @screen = :gear }

  // It takes a different key to leave gear behind, so that an arrow that's held down can't do it.
  if key is :char('y') and shown is some(:confirm_leaving(confirmed)) {
    return @hike.walk(confirmed)
  }

  direction = direction_of(key) else return
  if not @hike.kit.laid_out().is_empty() {
    @notice = :confirm_leaving(direction)
    return
  }

  @hike.walk(direction)
}

fn App.act_on_gear(edit self, key: Key) {
  match key {
    :up => @select_next(-1)
    :down => @select_next(1)
    :enter => @use_selected()
    :char('u') => @hike.reach(@selected)
    :char('p') => @take_aim()
    :char('h') => @hike.hang(@selected)
    :char('+') => @toggle_wanted()
    :char(' ') | :tab | :escape => @screen = :moor
    else => {}
  }
}

fn App.toggle_wanted(edit self) {
  others = @wanted.filter(kind => kind != @selected)
  if others.size == 2 { fail Refusal.too_many_wanted }
  @wanted = if @wanted.has(@selected) { others } else { others + [@selected] }
}

fn App.select_next(edit self, step: Int) {
  @selected = Kind.all[(Int(@selected) + step).floor_mod(Kind.all.size)]
}

// It starts where it would be snuggest, so choosing an order takes only a few keys.
fn App.take_aim(edit self) {
  @hike.reach(@selected)
  fold = @hike.possible_fold(@selected, :neat)
  @hold(repack_steps.snuggest(@hike.kit, @selected, fold) else Aim { column: 0, turns: 0, fold })
}

// Holds the selected thing like this, pushed in from the pack's sides if it would cross them.
fn App.hold(edit self, aim: Aim) {
  shape = gear.shape(@selected, @hike.kit.item(@selected).wetness(), aim.fold, aim.turns)
  @screen = :aiming(Aim { ..aim, column: aim.column.clamp(0, kit.columns - gear.width(shape)) })
}

fn App.act_on_aim(edit self, key: Key, aim: Aim) {
  match key {
    :left => @hold(Aim { ..aim, column: aim.column - 1 })
    :right => @hold(Aim { ..aim, column: aim.column + 1 })
    :up => @hold(Aim { ..aim, turns: (aim.turns + 1) % 4 })
    :char('f') => @hold(Aim { ..aim, fold: @hike.possible_fold(@selected, aim.fold.other()) })
    :down | :enter => {
      @hike.pack(@selected, aim)
      @select_laid_out()
    }
    :char('h') => {
      @hike.hang(@selected)
      @select_laid_out()
    }
    :escape | :char(' ') | :char('q') => @screen = :gear
    else => {}
  }
}

// Moves on to the next thing that's laid out, or back to the moor if there's none.
fn App.select_laid_out(edit self) {
  next = @hike.kit.laid_out().first() else {
    @screen = :moor
    return
  }

  (@screen, @selected) = (:gear, next)
}
