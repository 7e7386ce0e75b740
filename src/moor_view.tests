import ./hike { hike_over, move_to, set_time }

test "whatever lies on it, in any light or weather, a square shows whether it's in spate" {
  terrain = each(Terrain.all.filter(terrain => terrain.minutes is not none))
  var walk = hike_over([terrain], each(Sky.all))
  (home, next) = (walk.kit.here, walk.kit.here.toward(:east))
  is_dropped = each(false, true)
  move_to(edit walk, next)
  if is_dropped { walk.reach(:bag) }
  move_to(edit walk, home)
  set_time(edit walk, each(12 * weather.hour, weather.dusk))
  drawn = draw(walk, 44).text().lines()[next.y].pad_end(4).char_list()[2..4]
  is_refused = walk.minutes_to(next) is none
  expect drawn.has('§') == is_refused and drawn.has('~') == (terrain == :river and not is_refused)
  expect (drawn[0] == '!') == is_dropped and (drawn[1] == '!') == (is_dropped and terrain != :river)
}
