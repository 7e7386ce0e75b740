import ./hike { hike_on }
import ./square { Square }

test "things that no layout knows go back biggest first" {
  var walk = hike_on(:path, :clear, [(:lamp, 0), (:tent, 1), (:coat, 0)])
  walk.lay_out_everything()
  expect from_layouts(walk.kit, [], :neat).map(step => step.kind) == [:tent, :coat, :lamp]
}

test "retracing puts a thing that has shrunk back within its old cells, however it was turned" {
  (kind, turns) = (each(Kind.all), each(0..4))
  var carried = Kit.new(Square { x: 0, y: 0 })
  carried.wet(kind, 1000)
  expect carried.pack(kind, Aim { column: 1, turns, fold: :hasty })
  room = carried.item(kind).cells()
  expect carried.lay_out(kind)
  carried.wet(kind, -each(0, 500, 1000))
  aim = aim_for(carried, retracing(carried)[0], each(Fold.all)) else panic("the pack is empty")
  expect carried.settled(kind, aim).cells().all(cell => {
    room.any(was => was.column == cell.column and was.row >= cell.row)
  })
}
