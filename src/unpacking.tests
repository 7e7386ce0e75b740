// Taking things out and putting them back one at a time.
import ./kit { flat }

test "reaching a thing lays out all that's above it, and nothing else" {
  var hike = hike_over([])
  hike.start_with([(:food, 0), (:coat, 1), (:lamp, 3), (:stove, 4)])
  expect hike.minutes_to_reach(:food) == 6
  hike.reach(:food)
  expect hike.kit.laid_out() == [:coat, :food, :lamp] and hike.elapsed() == 6
}

test "what's on top lies in the rain while she digs, and won't go back where it was" {
  var hike = hike_over([], :rain)
  hike.start_with([(:food, 4), (:tent, 0), (:stove, 4), (:coat, 3), (:bag, 3)])
  hike.reach(:food)
  expect hike.kit.item(:bag).wetness() == :damp and hike.kit.item(:tent).water == 0
  expect hike.pack(:bag, flat(3)) fails :no_room
  hike.pack(:bag, flat(2))
  expect hike.kit.item(:bag).cells().size == 8
}

test "a hasty fold is quick and big, and is all that numb fingers can do" {
  var hike = hike_over([])
  hike.start_with([(:tent, 0)])
  hike.reach(:tent)
  hike.body.warmth = 20 * body.percent
  expect hike.pack(:tent, flat(0)) fails :numb
  hike.pack(:tent, flat(0, :hasty))
  expect hike.kit.item(:tent).cells().size == 10 and hike.elapsed() == 2 + 1
}
