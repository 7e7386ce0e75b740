// One walk across the moor, and what the passing minutes do to it. It knows nothing of the screen.
import random { Rng }
import ./best_fit
import ./body { Activity, Body, Conditions, Shelter }
import ./gear { Fold, Kind, Wanted, Wetness }
import ./kit { Aim, Item, Kit, Layer, has_each_once }
import ./moor { Moor, Terrain }
import ./morning
import ./repack_steps
import ./square { Direction, Square }
import ./weather { Sky, Weather }

part planning, repacking, snags, unpacking, using, walking

pub type Ending = caught_train | missed_train | rescued

// An all-clear is good news without which an earlier warning would mislead.
pub type News = ordinary | bad | all_clear

// A line in the journal.
pub data Note { text: Text, news: News }

// An action that's refused takes no time and changes nothing.
pub table Refusal  | message: Str {
  over             | "The walk is over."
  no_way           | "There's no way through there."
  in_spate         | "The river is in spate."
  left_behind      | "She'd have to go back for that."
  not_laid_out     | "That has to be laid out first."
  nothing_laid_out | "Nothing is laid out."
  nothing_wet      | "There's no wet gear to lay out."
  numb             | "Her fingers are too numb to fold it neatly."
  no_room          | "It won't go in like that."
  already_dangling | "That's dangling already."
  already_pitched  | "The tent is up already."
  no_pitch         | "There's nowhere to pitch a tent here."
  no_bed           | "She can't sleep in a river."
  too_cold         | "She's too cold to sleep."
  no_food          | "The food is all gone."
  no_gas           | "The gas is all gone."
  flat_battery     | "The lamp's battery is flat."
  not_hurt         | "She isn't hurt."
  towel_no_drier   | "The towel is no drier than she is."
  socks_no_drier   | "The spare socks are no drier than her feet."
  too_many_wanted  | "Only two things can be wanted."
}

pub type Hike {
  pub readonly moor: Moor,
  pub readonly weather: Weather,
  pub readonly kit: Kit,
  pub readonly body: Body = Body {},
  pub readonly time: Int = weather.setting_out,
  pub readonly seen: Set<Square> = Set(),
  pub readonly journal: List<Note> = [],
  pub readonly ending: Ending? = none,
  pub readonly is_tent_up: Bool = false,
  pub readonly meals: Size = 5,
  pub readonly brews: Size = 4,
  // The minutes of light that are left in the lamp.
  pub readonly battery: Size = 300,
  // Until this time, she remembers the map well enough not to stray.
  bearing_until: Int = 0,
  losses: List<Loss> = [],
  // How the pack was when she set out, and when she last took a step.
  morning_layout: List<Layer>,
  last_layout: List<Layer>,
  rng: Rng,
}
  // An action that's refused changes nothing, and they all are once the walk is over.
  claim every method {
    if fails { identical(self, old self) }
  }
  claim every pub method {
    if old @ending is not none { fails :over }
  }
  // The layouts list nothing twice.
  claim has_each_once(@morning_layout) and has_each_once(@last_layout)
  // The land never changes, and only a step moves her.
  claim every method { identical(@moor, old @moor) }
  claim every method except [walk] { @kit.here == old @kit.here }
  claim every method { leaves_things_where_they_fell(old @kit, @kit) }

// What lies on another square stays there, and whatever falls lands on the square that she was on.
pub spec fn leaves_things_where_they_fell(before: Kit, after: Kit) -> Bool {
  every kind: Kind {
    (was, now) = (before.item(kind).place, after.item(kind).place)
    now == was
      or ((was is not :lying(_) or was == :lying(before.here))
        and (now is not :lying(_) or now == :lying(before.here)))
  }
}

// Things that are out in the weather may be wetter or drier, but that's all.
spec fn nothing_has_moved(before: Kit, after: Kit) -> Bool {
  every kind: Kind { has_stayed(before.item(kind), after.item(kind)) }
}

spec fn only_moves(before: Kit, after: Kit, moved: Kind) -> Bool {
  every kind: Kind {
    kind == moved or has_stayed(before.item(kind), after.item(kind))
  }
}

spec fn has_stayed(was: Item, now: Item) -> Bool {
  if was.place is :packed(_, _) { now == was } else { now.place == was.place }
}

pub fn Hike.new(seed: u32) -> Hike {
  claim morning.is_all_packed_dry_and_neat(result.kit) and result.kit.here == result.moor.start
  claim result.moor.has_way_across()

  var rng = random.new(seed)
  land = moor.generate(edit rng)
  skies = weather.generate(edit rng)
  packed = morning.perfect_packing(edit rng, land.start)
  layout = packed.layout()
  var hike = Hike {
    moor: land,
    weather: skies,
    kit: packed,
    morning_layout: layout,
    last_layout: layout,
    rng,
  }

  hike.look_around()
  hike.note("Everything fits. The last train leaves the far side at 18:00 on day 3.")
  hike
}

pub fn Hike.sky(self) -> Sky { @weather.at(@time) }

pub fn Hike.is_dark(self) -> Bool { weather.is_dark(@time) }

pub fn Hike.has_spate(self) -> Bool { @weather.has_spate_at(@time) }

pub fn Hike.is_wearing(self, kind: Kind) -> Bool { @kit.item(kind).place is :worn }

pub fn Hike.has_light(self) -> Bool { not @is_dark() or (@is_wearing(:lamp) and @battery > 0) }

// Nothing more happens to her once the walk is over, even partway through an action. So whatever
// writes in the journal has to prove that it's still going on.
fn Hike.note(edit self, text: Str, news: News = :ordinary) {
  proved require @ending is none

  @journal.push(Note { text, news })
}

fn Hike.warn(edit self, text: Str) {
  proved require @ending is none

  @journal.push(Note { text, news: :bad })
}

fn Hike.refuse_if_over(self) {
  if @ending is not none { fail Refusal.over }
}

pub fn Hike.shelter_at(self, square: Square) -> Shelter {
  if @is_tent_up and square == @kit.here { return :tent }
  @natural_shelter_at(square)
}

fn Hike.natural_shelter_at(self, square: Square) -> Shelter {
  match @moor.at(square) {
    :bothy => :bothy
    :wood => :trees
    :tops => :wind
    else => :open_air
  }
}

pub fn Hike.conditions(self, activity: Activity) -> Conditions {
  // She's only under a roof while she's stopped.
  shelter = @shelter_at(@kit.here)
  Conditions {
    sky: @sky(),
    activity,
    shelter: if activity is :walking and shelter is :bothy | :tent { :open_air } else { shelter },
    is_dark: @is_dark(),
    has_coat: @is_wearing(:coat),
    jumper: if @is_wearing(:jumper) { @kit.item(:jumper).wetness() } else { none },
    bag: if activity is :sleeping { @kit.item(:bag).wetness() } else { none },
  }
}

// All time passes through here. It stops early if the walk ends.
fn Hike.spend(edit self, minutes: Int, activity: Activity) {
  claim nothing_has_moved(old @kit, @kit)

  for _ in 0..minutes {
    if @ending is not none { return }
    now = @conditions(activity)
    was = @body
    @body.live_a_minute(now)
    for kind in Kind.all { @expose(kind, now) }
    if activity is not :sleeping { @drain_lamp() }
    @time += 1
    @note_changes(now, was)

    if @body.warmth == 0 {
      @ending = :rescued
    } else if @time > weather.last_train {
      @ending = :missed_train
    }
  }

  if @ending is not none { return }
  @look_around()
  @notice_losses()
}

fn Hike.drain_lamp(edit self) {
  proved require @ending is none

  if not @is_wearing(:lamp) or @battery == 0 { return }
  @battery -= 1
  if @battery == 0 { @warn("The lamp flickers and dies.") }
}

fn Hike.expose(edit self, kind: Kind, now: Conditions) {
  proved require @ending is none
  claim nothing_has_moved(old @kit, @kit)

  was = @kit.item(kind).wetness()
  @kit.wet(kind, @wetting_of(@kit.item(kind), now))
  wetness = @kit.item(kind).wetness()
  if wetness == was or @kit.is_left_behind(kind) { return }
  if wetness is :dry { @note("The {kind.title} dried out.") }
  if Int(wetness) > Int(was) { @warn("The {kind.title} got {wetness.name}.") }
}

fn Hike.wetting_of(self, item: Item, now: Conditions) -> Int {
  on_her = body.wetting(now.sky, now.is_dark, now.shelter)
  match item.place {
    :packed(_, _) => 0
    :worn if item.kind is :jumper and now.has_coat => min(on_her, 0)
    :worn | :dangling => on_her
    :lying(square) if @moor.at(square) is :river => 100
    // A tent doesn't shelter itself.
    :lying(square) if item.kind is :tent =>
      body.wetting(now.sky, now.is_dark, @natural_shelter_at(square))
    :lying(square) => body.wetting(now.sky, now.is_dark, @shelter_at(square))
  }
}

table onset(sky: Sky) -> Str {
  :clear   => "The sky clears."
  :cloud   => "It's grey, but dry."
  :mist    => "Mist rolls in."
  :drizzle => "A thin drizzle sets in."
  :rain    => "It comes on to rain hard."
}

fn Hike.note_changes(edit self, before: Conditions, was: Body) {
  proved require @ending is none

  if @sky() != before.sky { @note(onset(@sky())) }
  if @has_spate() != @weather.has_spate_at(@time - 1) {
    if @has_spate() { @warn("The rivers rise.") } else { @note("The rivers fall.", :all_clear) }
  }

  if @is_dark() != before.is_dark {
    @note(if @is_dark() { "Night falls." } else { "Day breaks." })
  }

  if @body.is_shivering() and not was.is_shivering() {
    @warn("She's shivering. She needs dry layers, tea or shelter.")
  }

  if @body.is_numb() and not was.is_numb() { @warn("Her fingers are too numb to fold neatly.") }
  if @body.is_weary() and not was.is_weary() { @warn("She's weary, and needs food or sleep.") }
}

// How many squares she can see.
pub fn Hike.sight(self) -> Int {
  if @is_dark() {
    return if @has_light() { min(3, @sky().sight) } else { 1 }
  }

  @sky().sight + if @moor.at(@kit.here) is :tops and @sky() is not :mist { 4 } else { 0 }
}

pub fn Hike.can_see(self, square: Square) -> Bool {
  (east, south) = (square.x - @kit.here.x, square.y - @kit.here.y)
  east * east + south * south <= @sight() * (@sight() + 1)
}

fn Hike.look_around(edit self) {
  for x in max(@kit.here.x - @sight(), 0)..min(@kit.here.x + @sight() + 1, moor.width) {
    for y in 0..moor.height {
      if @can_see(Square { x, y }) { @seen.add(Square { x, y }) }
    }
  }
}
