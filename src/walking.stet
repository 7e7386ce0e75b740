// Stepping from one square to the next.
part of hike

// Why a step onto this square would be refused now. A spate only stops her getting into a river.
fn Hike.obstacle_at(self, square: Square) -> Refusal? {
  if not @moor.is_walkable(square) { return :no_way }
  is_wading_in = @moor.at(square) is :river and @moor.at(@kit.here) is not :river
  if is_wading_in and @has_spate() { :in_spate } else { none }
}

spec fn Hike.would_enter_spate(self, square: Square) -> Bool {
  @moor.is_river(square) and not @moor.is_river(@kit.here) and @weather.has_spate_at(@time)
}

// The minutes that a step onto this square would take now. It's none if it would be refused.
pub fn Hike.minutes_to(self, square: Square) -> Int? {
  claim (result is none) == (not @moor.is_walkable(square) or @would_enter_spate(square))

  if @obstacle_at(square) is not none { return none }
  terrain = @moor.at(square)
  var usual = try terrain.minutes
  if @is_wearing(:wellies) {
    usual += if terrain is :bog | :river { -8 } else { 4 }
  }

  handicaps = [@body.is_limping, @body.is_weary(), not @has_light()].count(applies => applies)

  // Each thing that swings from the pack costs a minute.
  usual + usual * handicaps / 2 + @kit.kinds_at(:dangling).size
}

pub fn Hike.walk(edit self, direction: Direction) {
  spec from = old @kit.here
  spec meets_spate = (old self).would_enter_spate(from.toward(direction))
  claim fails
    == (old @ending is not none or not @moor.is_walkable(from.toward(direction)) or meets_spate)
  claim if old @ending is none and meets_spate { fails :in_spate }

  // So she never has to wait on the way across.
  claim if old @ending is none and @moor.is_always_open(from.toward(direction)) { succeeds }

  // Lost or not, she never ends up in a river that was in spate, unless she was in one already.
  claim not (old self).would_enter_spate(@kit.here)

  // She moves one square, onto ground that she can walk on. Unless she's lost, it's the way she
  // meant to go, and it's never backward.
  claim if succeeds {
    (@kit.here.x - from.x).abs() + (@kit.here.y - from.y).abs() == 1
      and @moor.is_walkable(@kit.here)
  }

  claim if succeeds and not (old self).is_lost() { @kit.here == from.toward(direction) }
  claim @kit.here.x != from.x - direction.dx or @kit.here.y != from.y - direction.dy

  // What was laid out stays on the square that she left, and so does anything that's torn off.
  claim only_snags_have_fallen(old self, @kit)

  @refuse_if_over()
  if @obstacle_at(@kit.here.toward(direction)) is some(refusal) { fail refusal }
  heading = @after_straying(direction)
  target = @kit.here.toward(heading)
  minutes = @minutes_to(target) else panic("she only strays where she could step")
  @is_tent_up = false
  for kind in @kit.laid_out() { @warn("She leaves the {kind.title} behind.") }
  @last_layout = @kit.layout()
  delay = @snag()
  @kit.carry_to(target)
  @spend(minutes + delay, :walking)
  if @ending is none { @arrive() }
}

// Whether a step from here may go astray.
pub fn Hike.is_lost(self) -> Bool {
  is_blind = @sky() is :mist or not @has_light()
  is_blind and @time >= @bearing_until and @moor.at(@kit.here) is :heather | :bog | :tops
}

const stray_chance = 0.35

fn Hike.after_straying(edit self, intended: Direction) -> Direction {
  proved require @ending is none
  claim result == intended or ((old self).is_lost() and @moor.is_walkable(@kit.here.toward(result)))
  claim result == intended or not @would_enter_spate(@kit.here.toward(result))
  claim result == intended or result.dx * intended.dx + result.dy * intended.dy == 0

  if not @is_lost() or not @rng.chance(stray_chance) { return intended }
  sideways = Direction.all.filter(other => {
    other.dx * intended.dx + other.dy * intended.dy == 0
      and @obstacle_at(@kit.here.toward(other)) is none
  })

  strayed = @rng.choice(sideways) else return intended
  @warn("With no bearing from the map, she strays {strayed.name}.")
  strayed
}

fn Hike.arrive(edit self) {
  proved require @ending is none
  claim nothing_has_moved(old @kit, @kit)

  terrain = @moor.at(@kit.here)
  if @kit.here == @moor.finish {
    @ending = :caught_train
    return
  }

  if terrain is :bothy {
    @note("A bothy, with a fire. Anything laid out here will dry.")
  }

  if terrain is :river { @splash_dangling() }
  if terrain is :bog | :river and not @is_wearing(:wellies) {
    if not @body.has_wet_feet() { @warn("The {terrain.title} fills her boots.") }
    @body.feet = 1000
  }

  if @rng.below(100) < @stumble_chance() and not @body.is_limping {
    @body.is_limping = true
    @warn("She turns her ankle, and limps on.")
  }
}

// In percent.
fn Hike.stumble_chance(self) -> Int {
  terrain = @moor.at(@kit.here)
  if terrain is not :heather | :wood | :bog | :tops | :river { return 0 }
  if not @has_light() { return 20 }
  if terrain is :river or (terrain is :tops and @sky().is_falling()) { 12 } else { 1 }
}
