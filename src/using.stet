// What each thing is for.
part of hike

const meal_energy = 25 * body.percent
const meal_warmth = 5 * body.percent
const brew_warmth = 30 * body.percent
const nap = 2 * weather.hour
const bedtime = 18 * weather.hour

// She wakes if she's colder than this, and still cooling.
const too_cold_to_sleep = 25 * body.percent

// Why there's no point in digging for a thing now.
fn Hike.objection_to(self, kind: Kind) -> Refusal? {
  terrain = @moor.at(@kit.here)
  if @kit.is_left_behind(kind) { return :left_behind }
  match kind {
    :tent if @is_tent_up => :already_pitched
    :tent if terrain is not :path | :heather | :wood | :tops => :no_pitch
    :bag if terrain is :river => :no_bed
    :bag if @is_too_cold_to_sleep() => :too_cold
    :food if @meals == 0 => :no_food
    :stove if @brews == 0 => :no_gas
    :lamp if @battery == 0 and not @is_wearing(:lamp) => :flat_battery
    :aid if not @body.is_limping => :not_hurt
    :towel if @body.clothes <= @kit.item(:towel).water => :towel_no_drier
    :socks if @body.feet <= @kit.item(:socks).water => :socks_no_drier
    else => none
  }
}

// Reaches a thing and uses it. Unless it's put on, it's then lying out with whatever covered it.
// Using something that she's wearing takes it off.
pub fn Hike.use(edit self, kind: Kind) {
  claim fails == (old @ending is not none or (old self).objection_to(kind) is not none)

  // Nothing is used from inside the pack, or from another square.
  claim if succeeds and @ending is none {
    (@kit.is_laid_out(kind) or @is_wearing(kind)) and is_dug_out(old @kit, @kit, kind)
  }

  claim only_digs_for(old @kit, @kit, kind)

  @refuse_if_over()
  if @objection_to(kind) is some(refusal) { fail refusal }
  was_worn = @is_wearing(kind)
  @reach(kind)
  if @ending is not none { return }
  if was_worn { return @note("She takes off the {kind.title}.") }

  // The weather has been at it, and at her, while she dug.
  if @objection_to(kind) is some(refusal) { return @warn(refusal.message) }
  @put_to_use(kind)
}

// There has to be a point to it now, and not just when she began to dig.
fn Hike.put_to_use(edit self, kind: Kind) {
  proved require @ending is none
  proved require @kit.is_laid_out(kind) and @objection_to(kind) is none
  claim only_moves(old @kit, @kit, kind) and (@kit.is_laid_out(kind) or @is_wearing(kind))

  match kind {
    :coat | :jumper | :wellies | :lamp => @put_on(kind)
    :tent => @pitch_tent()
    :bag => @sleep()
    :food => @eat()
    :stove => @brew()
    :map => @read_map()
    :aid => @strap_ankle()
    :towel => @towel_down()
    :socks => @change_socks()
  }
}

fn Hike.put_on(edit self, kind: Kind) {
  proved require @ending is none
  claim @is_wearing(kind) and only_moves(old @kit, @kit, kind)

  @kit.wear(kind)
  @note("She puts on the {kind.title}.")
  @spend(1, :busy)
}

fn Hike.pitch_tent(edit self) {
  @spend(12, :busy)
  if @ending is not none { return }
  @is_tent_up = true
  @note("The tent is up. It shelters her and all that's laid out.")
}

fn Hike.is_too_cold_to_sleep(self) -> Bool {
  @body.warmth < too_cold_to_sleep and @body.warmth_change(@conditions(:sleeping)) < 0
}

// What counts is the time at which she'd have the bag out.
pub fn Hike.would_sleep_until_dawn(self) -> Bool {
  in_bed = @time + @minutes_to_reach(:bag)
  weather.is_dark(in_bed) or in_bed % weather.day >= bedtime
}

fn Hike.sleep(edit self) {
  proved require @ending is none
  claim nothing_has_moved(old @kit, @kit)

  until_dawn = (weather.dawn - @time).floor_mod(weather.day)
  for _ in 0..if @would_sleep_until_dawn() { until_dawn } else { nap } {
    if @is_too_cold_to_sleep() { return @warn("She wakes, too cold to sleep.") }
    @spend(1, :sleeping)
    if @ending is not none { return }
  }

  @note("She wakes, and crawls out of the bag.")
}

fn Hike.eat(edit self) {
  proved require @ending is none

  @meals -= 1
  @body.restore(warmth: meal_warmth, energy: meal_energy)
  @note("She eats, which leaves {@meals.with_noun("meal", "meals")}.")
  @spend(10, :resting)
}

fn Hike.brew(edit self) {
  proved require @ending is none

  @brews -= 1
  @body.restore(warmth: brew_warmth)
  @note("Hot tea. There's gas for {@brews} more.")
  @spend(15, :resting)
}

// How many squares to the east the map shows.
table legible_range(map: Wetness) -> Int {
  :dry    => 16
  :damp   => 8
  :soaked => 0
}

const bearing_lasts = 3 * weather.hour

fn Hike.read_map(edit self) {
  range = legible_range(@kit.item(:map).wetness())
  @spend(4, :busy)
  if @ending is not none { return }
  if range == 0 { return @warn("The map is pulp until it dries.") }
  for x in max(@kit.here.x - range, 0)..min(@kit.here.x + range + 1, moor.width) {
    for y in 0..moor.height { @seen.add(Square { x, y }) }
  }

  @bearing_until = @time + bearing_lasts
  @note("She studies the next {range} squares, and takes a bearing.")
}

fn Hike.strap_ankle(edit self) {
  proved require @ending is none

  @body.is_limping = false
  @note("She straps up her ankle.")
  @spend(10, :busy)
}

// The towel takes as much water as it has room for.
fn Hike.towel_down(edit self) {
  proved require @ending is none

  taken = min(@body.clothes, 1000 - @kit.item(:towel).water)
  @body.clothes -= taken
  @kit.wet(:towel, taken)
  @note("She towels down. The towel is now {@kit.item(:towel).wetness().name}.")
  @spend(5, :busy)
}

// The pair that she takes off becomes the spare.
fn Hike.change_socks(edit self) {
  proved require @ending is none

  spare = @kit.item(:socks).water
  @kit.wet(:socks, @body.feet - spare)
  @body.feet = spare
  @note("She changes socks. The spare pair is now {@kit.item(:socks).wetness().name}.")
  @spend(4, :busy)
}
