import ./square { Direction }

fn moor_for(seed: Int) -> Moor {
  var rng = random.new(seed)
  generate(edit rng)
}

// The squares that can be reached from the start without stepping on any of `avoided`.
fn reachable(moor: Moor, avoided: [Terrain]) -> Set<Square> {
  var found = Set.of([moor.start]), waiting: List<Square> = [moor.start]
  while waiting.pop() is some(square) {
    for direction in Direction.all {
      next = square.toward(direction)
      if moor.is_walkable(next) and not avoided.has(moor.at(next)) and not found.has(next) {
        found.add(next)
        waiting.push(next)
      }
    }
  }

  found
}

test "the far station and all four bothies can be reached" (seed: u32) {
  moor = moor_for(seed)
  found = reachable(moor, [])
  expect found.has(moor.finish) and moor.at(moor.finish) == :station
  expect found.count(square => moor.at(square) == :bothy) == 4
}

test "tarns don't cut off the bridges of these moors" {
  moor = moor_for(each(31, 57, 58, 72, 76, 218))
  expect reachable(moor, [:river]).has(moor.finish)
}

test "there's no way round the walls or the rivers" (seed: u32) {
  moor = moor_for(seed)
  expect not reachable(moor, [:stile, :gate]).has(moor.finish)
  expect not reachable(moor, [:river, :bridge]).has(moor.finish)
}

test "a seed always gives the same moor, and another seed gives another" {
  expect moor_for(7) == moor_for(7) and moor_for(7) != moor_for(8)
}

test "a moor has every kind of ground" {
  expect Set.of(moor_for(each(0..10)).squares).has_all(Set.of(Terrain.all))
}
