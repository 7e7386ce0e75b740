import ./hike { hike_over, move_to, set_ground, set_time }

fn Hike.points(self) -> List<Int> { awards(self).map(award => award.points) }

// Seed 1 has the lamp on top.
fn one_step_from_the_train() -> Hike {
  var walk = hike_over([])
  move_to(edit walk, walk.moor.finish.toward(:west))
  set_ground(edit walk, walk.kit.here, :path)
  set_time(edit walk, weather.last_train - 2 * weather.hour)
  walk
}

test "the score counts the train, the time to spare, the gear and whether it still fits" {
  var tidy = one_step_from_the_train(), untidy = copy tidy, careless = copy tidy
  expect tidy.points().is_empty()
  tidy.walk(:east)
  expect tidy.points() == [200, 21, 600, 300]
  untidy.hang(:lamp)
  untidy.walk(:east)
  expect untidy.points() == [200, 20, 600]
  careless.reach(:lamp)
  careless.walk(:east)
  expect careless.points() == [200, 20, 550]
}
