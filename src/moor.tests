import crc
import ./square { Direction }

fn moor_for(seed: Int) -> Moor {
  var rng = random.new(seed)
  generate(edit rng)
}

// The squares that can be reached from the start without stepping on any of `avoided`.
fn reachable(moor: Moor, avoided: [Terrain]) -> Set<Square> {
  var found = Set.of([moor.start]), waiting: List<Square> = [moor.start]
  while waiting.pop() is some(square) {
    for direction in Direction.all {
      next = square.toward(direction)
      if moor.is_walkable(next) and not avoided.has(moor.at(next)) and not found.has(next) {
        found.add(next)
        waiting.push(next)
      }
    }
  }

  found
}

test "the far station and all four bothies can be reached" (seed: u32) {
  moor = moor_for(seed)
  found = reachable(moor, [])
  expect found.has(moor.finish) and moor.at(moor.finish) == :station
  expect found.count(square => moor.at(square) == :bothy) == 4
}

test "there's no way round the walls or the rivers" (seed: u32) {
  moor = moor_for(seed)
  expect not reachable(moor, [:stile, :gate]).has(moor.finish)
  expect not reachable(moor, [:river, :bridge]).has(moor.finish)
}

test "a seed always gives the same moor, and another seed gives another" {
  expect moor_for(7) == moor_for(7) and moor_for(7) != moor_for(8)
}

test "a moor has every kind of ground" {
  expect Set.of(moor_for(each(0..10)).squares).has_all(Set.of(Terrain.all))
}

fn checksum(squares: [Terrain]) -> u32 { crc.crc32(0, squares.map(terrain => u8(Int(terrain)))) }

// All that doesn't depend on whether a square is tarn or bog. The next random number stands for the
// weather, the morning's pack and her luck, which are drawn after the land.
fn checksum_apart_from_tarns(seeds: Int) -> u32 {
  var sum: u32 = 0
  for seed in 0..seeds {
    var rng = random.new(seed)
    land = generate(edit rng).squares
      .map(terrain => if terrain is :tarn { Terrain.bog } else { terrain })
    sum = crc.crc32(sum, "{checksum(land)} {rng.below(1 << 32)}")
  }

  sum
}

// The checksums are from before any tarn was drained. Players note down the numbers of moors.
test "moors that needed no draining keep their land, and the rest only lose tarns to bog" {
  sums = [1, 5, 7, 7959].map(seed => checksum(moor_for(seed).squares))
  expect sums == [441314040, 3999181104, 895077498, 3700367156]
  expect checksum_apart_from_tarns(3000) == 3748457600
}
