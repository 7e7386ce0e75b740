// What a finished walk is worth.
import ./gear { Kind }
import ./hike { Hike }
import ./weather

pub data Award { reason: Text, points: Int }

const for_the_train = 200
const per_thing = 50
const for_fitting = 300
const minutes_per_point = 5

// Only a walker who caught the train scores.
pub fn awards(walk: Hike) -> List<Award> {
  if walk.ending != :caught_train { return [] }
  kept = Kind.all.count(kind => not walk.kit.is_left_behind(kind))
  spare = weather.last_train - walk.time
  var earned: List<Award> = [
    Award { reason: "Caught the train", points: for_the_train },
    Award { reason: "{spare / 60} h {spare % 60} min to spare", points: spare / minutes_per_point },
    Award { reason: "{kept} of {Kind.all.size} things brought home", points: kept * per_thing },
  ]

  if kept == Kind.all.size and walk.kit.kinds_at(:dangling).is_empty() {
    earned.push(Award { reason: "Nothing lost, and nothing dangling", points: for_fitting })
  }

  earned
}
