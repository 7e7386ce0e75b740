// Stepping from one square to the next.
part of hike

// The minutes that a step onto this square would take now. It's none if there's no way onto it.
pub fn Hike.minutes_to(self, square: Square) -> Int? {
  if not moor.is_on_moor(square) { return none }
  usual = try @moor.at(square).minutes
  handicaps = [@body.is_limping, @body.is_weary(), @is_dark()].count(applies => applies)
  usual + usual * handicaps / 2
}

pub fn Hike.walk(edit self, direction: Direction) {
  @refuse_if_over()
  target = @kit.here.toward(direction)
  minutes = @minutes_to(target) else fail Refusal.no_way
  for kind in @kit.laid_out() { @warn("She leaves the {kind.title} behind.") }
  @last_layout = @kit.layout()
  @kit.carry_to(target)
  @spend(minutes, :walking)
  if @ending is none { @arrive() }
}

fn Hike.arrive(edit self) {
  terrain = @moor.at(@kit.here)
  if @kit.here == @moor.finish { @ending = :caught_train }
  if terrain is :bothy {
    @note("A bothy, with a fire. Anything laid out here will dry.")
  }

  if terrain is :bog | :river {
    if not @body.has_wet_feet() { @warn("The {terrain.title} fills her boots.") }
    @body.feet = 1000
  }

  if @rng.below(100) < @stumble_chance() and not @body.is_limping {
    @body.is_limping = true
    @warn("She turns her ankle, and limps on.")
  }
}

// In percent.
fn Hike.stumble_chance(self) -> Int {
  terrain = @moor.at(@kit.here)
  if terrain is not :heather | :wood | :bog | :tops | :river { return 0 }
  if @is_dark() { return 20 }
  if terrain is :river or (terrain is :tops and @sky().is_falling()) { 12 } else { 1 }
}
