// Finds the way for the tests that play whole walks.
import ./hike { Hike }
import ./square { Direction, Square }

// The minutes from each square to the goal, for someone who knows the whole moor.
pub fn distances(walk: Hike, goal: Square) -> Map<Square, Int> {
  var found = Map.of_pairs([(goal, 0)]), waiting = Deque<Square>()
  waiting.push_back(goal)
  while waiting.pop_front() is some(square) {
    total = (found.get(square) else panic("it was found")) + (walk.minutes_to(square) else 0)
    for direction in Direction.all {
      next = square.toward(direction)
      if walk.moor.is_walkable(next) and (found.get(next) is not some(known) or total < known) {
        found[next] = total
        waiting.push_back(next)
      }
    }
  }

  found
}

pub fn best_step(walk: Hike, to_go: Map<Square, Int>) -> Direction {
  choices = Direction.all.filter_map(direction => {
    next = walk.kit.here.toward(direction)
    (direction, try to_go.get(next) + try walk.minutes_to(next))
  })

  (choices.min_by(choice => choice.1) else panic("she isn't walled in")).0
}
