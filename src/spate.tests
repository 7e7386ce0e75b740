// The rivers in hard rain. On moor 7 that's from 12:00 to 16:00.
import extra/tui
import ./hike { Hike, Note, hike_on, next_roll, pass_time, set_ground, set_time, set_weather }
import ./moor { Terrain }
import ./paint
import ./square { Direction }
import ./status_view
import ./weather { Sky }
import ./window { Window, down, left, on_moor, right, up }

// On moor 7, this ends on the path beside the first bridge, with the river to her south.
const to_the_bank = right.repeat(8)

fn Window.ground(self) -> Terrain { @game.hike.moor.at(@game.hike.kit.here) }

fn Window.step_times(edit self) -> Text { @screen().lines()[2].first_bytes(50) }

// How the square to her east is drawn.
fn Window.east_of_her(edit self) -> Text {
  rest = @screen().cut('@').1 else panic("she's on the map")
  rest.char_list()[1..3].map(each => "{each}").join("")
}

fn Window.expect_step(edit self, key: Str, ground: Terrain, clock: Str) {
  _ = @type_in(key)
  expect @ground() == ground and @clock() == clock
}

fn Window.expect_refused(edit self, key: Str) {
  before = copy @game.hike
  expect @type_in(key).contains("The river is in spate.")
  expect @game.hike.time == before.time and @game.hike.kit.here == before.kit.here
}

test "before the rain, she wades in" {
  var window = on_moor(7, to_the_bank)
  expect window.step_times().contains("↓ 26m")
  window.expect_step(down, :river, "10:42")
}

test "in hard rain she can't wade in, from the bank or from the bridge" {
  var window = on_moor(7, to_the_bank + "zzzz")
  expect window.clock() == "12:16" and window.screen().contains("The rivers rise.")
  expect not window.step_times().contains("↓") and window.step_times().contains("→ 14m")
  window.expect_refused(down)
  window.expect_step(right, :bridge, "12:30")
  for key in [up, down] { window.expect_refused(key) }
}

test "wellies make no difference to a spate" {
  var window = on_moor(7, "wwr{to_the_bank}zz")
  expect window.clock() == "12:09" and window.game.hike.is_wearing(:wellies)
  window.expect_refused(down)
}

test "a step that begins before the rain goes ahead, and she can wade on and climb out" {
  var window = on_moor(7, to_the_bank + "zzz")
  expect window.clock() == "11:46"
  window.expect_step(down, :river, "12:12")
  expect window.step_times().contains("→ 26m")
  window.expect_step(right, :river, "12:38")
  window.expect_step(right, :bog, "13:12")
  window.expect_refused(left)
}

test "the rivers fall two hours after the rain stops" {
  var window = on_moor(7, "ccjjr{to_the_bank}" + "z".repeat(14))
  expect window.clock() == "17:59"
  window.expect_refused(down)
  expect window.type_in("z").contains("The rivers fall.")
  window.expect_step(down, :river, "18:55")
}

test "when she's lost, she doesn't stray into a river in spate" {
  var window = on_moor(7, "ccjjr{to_the_bank}{up}" + "z".repeat(10))
  walk = copy window.game.hike
  expect window.clock() == "16:21" and walk.is_lost()
  expect walk.moor.at(walk.kit.here.toward(:east)) == :river
  window.expect_step(up, :heather, "16:43")
  expect not window.game.hike.body.has_wet_feet()
}

test "drizzle doesn't raise the rivers" {
  var window = on_moor(89, right.repeat(7))
  expect window.clock() == "10:10" and window.game.hike.sky() == :drizzle
  expect not window.game.hike.journal.any(note => note.text == "The rivers rise.")
  window.expect_step(right, :river, "10:36")
}

// Moor 269 has hard rain from 10:00 to 12:00, and from 14:00 to 18:00.
test "the rivers stay up if it rains hard again within two hours" {
  var window = on_moor(269, "ccjjr" + right.repeat(7))
  expect window.clock() == "11:01"
  for _ in 0..18 {
    window.expect_refused(right)
    _ = window.type_in("z")
  }

  news = window.game.hike.journal.map(note => note.text).filter(text => text.contains("rivers"))
  expect window.clock() == "20:01" and news == ["The rivers rise.", "The rivers fall."]
  _ = window.type_in(right)
  expect window.ground() == :river
}

// She waits until the evening, and then sleeps in the tent until dawn.
const a_night_out = "ccjjr" + "z".repeat(20) + "ttbb"

test "after a night's sleep, the journal ends on what the rivers last did, with all the bad news" {
  (seed, ending) = each((1, "fall."), (5, "fall."), (3, "rise."))
  var window = on_moor(u32(seed), a_night_out)
  screen = window.screen().words().list().join(" ")
  expect window.clock() == "06:00"
  expect screen.split_text("The rivers ").last() is some(last) and last.starts_with(ending)
  for note in window.game.hike.journal[window.game.first_new_note..] {
    if note.news is :bad { expect screen.contains(note.text) }
  }
}

test "only the last fall is sure of room, and it still looks like good news" {
  var frame = tui.Frame.new((80, 5))
  game = on_moor(1, a_night_out).game
  status_view.draw_journal(edit frame, 0, 5, game.hike.journal, game.first_new_note)
  fall = frame.runs().flat_map(row => row).last_where(run => run.text.contains("fall."))
  expect fall?.style == paint.ink(paint.chalk) and not frame.text().contains("Day breaks.")
  expect frame.text().count("fall.") == 1
}

test "a y doesn't take her into a spate, and her gear is still with her" {
  var window = on_moor(7, to_the_bank + "zzzztu ")
  expect window.type_in(down).contains("still laid out!")
  window.expect_refused("y")
  expect window.game.hike.kit.is_laid_out(:tent)
}

test "a river looks different while it's in spate, even without colour" {
  var window = on_moor(7, "ccjjr" + to_the_bank)
  calm = window.screen()
  risen = window.type_in("z".repeat(14))
  fallen = window.type_in("z")
  expect risen.contains("§§") and not risen.contains("~")
  for screen in [calm, fallen] { expect screen.contains("~") and not screen.contains("§") }
}

test "when she's lost, a river with the food in it still shows whether she can wade in" {
  var window = on_moor(7, "ccjjr{to_the_bank}{up}{right}fu {left}y" + "z".repeat(9))
  expect window.clock() == "16:41" and window.step_times().contains("No bearing")
  expect window.east_of_her() == "!§"
  window.expect_refused(right)
  _ = window.type_in("zzz")
  expect window.clock() == "18:11" and window.step_times().contains("No bearing")
  expect window.east_of_her() == "!~"
  window.expect_step(right, :river, "18:37")
  expect window.game.hike.kit.is_laid_out(:food)
}

fn Hike.river_news(self) -> List<Note> { @journal.filter(note => note.text.contains("The rivers")) }

test "the rivers rise once and fall once, if it rains again just as they'd have fallen" {
  var walk = Hike.new(269), news = List<(Text, Note)>()
  set_ground(edit walk, walk.moor.start, :bothy)
  while walk.time < 21 * weather.hour {
    known = walk.river_news().size
    pass_time(edit walk, 1, :resting)
    for note in walk.river_news()[known..] { news.push((weather.clock(walk.time), note)) }
  }

  expect news == [
    ("Day 1 10:00", Note { text: "The rivers rise.", news: :bad }),
    ("Day 1 20:00", Note { text: "The rivers fall.", news: :all_clear }),
  ]
}

test "the journal tells of a spate that came and went while she slept" {
  var walk = hike_on(:bothy, :cloud, [(:bag, 0)])
  set_weather(edit walk, Hike.new(7).weather)
  set_time(edit walk, weather.dusk)
  walk.use(:bag)
  expect walk.river_news().map(note => note.text) == ["The rivers rise.", "The rivers fall."]
}

test "lost between two rivers, she only strays into them while they're down" {
  sky = each(Sky.drizzle, Sky.rain)
  var wades = 0
  for seed in 0..20 {
    var walk = hike_on(:heather, sky, [], u32(seed))
    set_time(edit walk, weather.dusk)
    for side in [Direction.north, Direction.south] {
      set_ground(edit walk, walk.kit.here.toward(side), :river)
    }

    walk.walk(:east)
    if walk.moor.at(walk.kit.here) is :river { wades += 1 }
  }

  expect (wades == 0) == (sky == :rain)
}

test "a step into a spate is refused when she's lost too, and doesn't change her luck" {
  var walk = hike_on(:heather, :rain, [], u32(each(0..10)))
  set_time(edit walk, weather.dusk)
  set_ground(edit walk, walk.kit.here.toward(:east), :river)
  roll = next_roll(walk)
  expect walk.is_lost()
  expect walk.walk(:east) fails :in_spate
  expect next_roll(walk) == roll
}
