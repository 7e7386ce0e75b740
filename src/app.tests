import ./weather

// Presses these letters straight on the app, and draws nothing.
pub fn press_each(edit app: App, letters: Str) {
  for letter in letters.chars { app.press(:char(letter)) }
}

fn after(letters: Str, seed: u32 = 1) -> App {
  var app = App.new(seed)
  press_each(edit app, letters)
  app
}

test "no two things share a letter, and each letter selects its thing" {
  kind = each(Kind.all)
  app = after("{letter_of(kind)}")
  expect app.screen is :gear and app.selected == kind
}

test "the selection wraps round the list" {
  var app = after(" ")
  app.press(:up)
  expect app.selected == :aid
  app.press(:down)
  expect app.selected == :tent
}

test "three keys put the coat on and the rest back" {
  app = after("ccr")
  expect app.hike.is_wearing(:coat) and app.hike.kit.laid_out().is_empty() and app.screen is :moor
}

test "walking away from gear takes a y, however often the arrow is pressed" {
  var app = after("lu ")
  for _ in 0..3 { app.press(:right) }
  expect app.hike.kit.is_laid_out(:lamp) and app.notice == :confirm_leaving(:east)
  press_each(edit app, "yy")
  expect app.hike.kit.is_left_behind(:lamp) and app.hike.kit.here.x == 1
}

test "quitting takes two presses in a row" {
  expect not after("q").has_quit and not after("qzq").has_quit and after("qq").has_quit
}

test "a q that puts down what she's holding isn't the first of those two" {
  var app = after("tpqq")
  expect not app.has_quit and app.screen is :gear
  press_each(edit app, "q")
  expect app.has_quit
}

test "packing by hand chooses the order, so what's needed next can go on top" {
  var app = after("cu")
  for kind in [Kind.jumper, Kind.coat] {
    app.selected = kind
    press_each(edit app, "p")
    app.press(:down)
  }

  expect app.hike.kit.in_the_way(:jumper) == [:coat] and not app.hike.kit.is_covered(:coat)
}

fn App.held(self) -> Aim? {
  if @screen is :aiming(aim) { aim } else { none }
}

test "a thing that's held can be moved, turned and refolded, and stays between the sides" {
  var app = after("etpf")
  for _ in 0..9 { app.press(:right) }
  expect app.held() == Aim { column: 2, turns: 0, fold: :hasty }
  app.press(:up)
  for _ in 0..9 { app.press(:right) }
  expect app.held() == Aim { column: 3, turns: 1, fold: :hasty }
  app.press(:enter)
  expect app.hike.kit.item(:tent).cells().size == 10 and app.selected == :bag
}

test "a thing that won't go in stays in her hands, and can be hung outside" {
  var app = after("lp")
  app.press(:left)
  app.press(:down)
  expect app.screen is :aiming(_) and app.notice == :refused(:no_room)
  press_each(edit app, "h")
  expect app.hike.kit.item(:lamp).place is :dangling and app.screen is :moor
}

fn App.has_packed(self, kinds: [Kind]) -> Bool {
  kinds.all(kind => @hike.kit.item(kind).place is :packed(_, _))
}

test "what was stuffed in a moment ago can be stuffed in again" {
  expect after("ccx", 193).hike.kit.kinds_at(:dangling) == [:socks, :map, :lamp]
  app = after("ccxsux", 193)
  expect app.hike.kit.kinds_at(:dangling) == [:socks, :map, :lamp]
  expect app.has_packed([:bag, :jumper, :towel, :stove, :wellies])
  expect weather.clock(app.hike.time) == "Day 1 08:45"
  expect app.hike.journal.last()?.text == "It all goes back in."
}

test "what was stuffed in a moment ago goes back in when it's folded smaller" {
  app = after("ccxsur", 10)
  expect app.hike.kit.kinds_at(:dangling) == [:socks, :map]
  expect app.has_packed([:stove, :aid, :jumper])
  jumper = app.hike.kit.item(:jumper)
  expect jumper.place is :packed(aim, _) and aim.fold == :neat and jumper.cells().size == 4
  expect weather.clock(app.hike.time) == "Day 1 08:35"
}

test "a tent that's stuffed in doesn't fit the room that it left" {
  expect after("tux", 7).hike.kit.kinds_at(:dangling) == [:tent]
}

test "a thing can be wanted wherever it is, and stays wanted when it's used or moved" {
  expect after(each("c+", "cc+", "cu+", "ch+", "c+c", "c+cr")).wanted == [:coat]
  var app = after("cu ")
  app.press(:right)
  press_each(edit app, "yc+")
  expect app.hike.kit.is_left_behind(:coat) and app.wanted == [:coat]
}

test "+ only works in the gear list" { expect after(each("+", "c +", "cp+")).wanted == [] }

test "a new walk starts with nothing wanted" {
  expect after("c+" + "z".repeat(120) + each("g", "n")).wanted == []
}

test "r and x take no notice of what's wanted" {
  key = each("r", "x")
  (plain, wanting) = (after("ff{key}").hike, after("f+f{key}").hike)
  expect wanting.kit.items == plain.kit.items and wanting.time == plain.time
}
