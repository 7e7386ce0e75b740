// Finds the way for the tests that play whole walks.
import ./hike { Hike }
import ./square { Direction, Square }

// The distances to each goal that she has headed for, when she could wade and when she couldn't.
pub data Routes { known: Map<(Square, Bool), Map<Square, Int>> = Map() }

// In a spate she makes for a bridge. It's none if she has to wait for the rivers to fall.
pub fn Routes.best_step(edit self, walk: Hike, goal: Square) -> Direction? {
  can_wade = not walk.has_spate() or walk.moor.at(walk.kit.here) is :river
  to_go = @known.get_or_insert_by((goal, can_wade), () => distances(walk, goal))
  choices = Direction.all.filter_map(direction => {
    next = walk.kit.here.toward(direction)
    (direction, try to_go.get(next) + try walk.minutes_to(next))
  })

  if choices.is_empty() and can_wade { panic("she isn't walled in") }
  choices.min_by(choice => choice.1).map(choice => choice.0)
}

// The minutes from each square to the goal, for someone who knows the whole moor.
fn distances(walk: Hike, goal: Square) -> Map<Square, Int> {
  var found = Map.of_pairs([(goal, 0)]), waiting = Deque<Square>()
  waiting.push_back(goal)
  while waiting.pop_front() is some(square) {
    minutes = walk.minutes_to(square) else continue
    total = (found.get(square) else panic("it was found")) + minutes
    for direction in Direction.all {
      next = square.toward(direction)
      if walk.moor.is_walkable(next) and (found.get(next) is not some(known) or total < known) {
        found[next] = total
        waiting.push_back(next)
      }
    }
  }

  found
}
