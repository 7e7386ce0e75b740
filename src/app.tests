fn App.type_in(edit self, letters: Str) {
  for letter in letters.chars { @press(:char(letter)) }
}

fn after(letters: Str) -> App {
  var app = App.new(1)
  app.type_in(letters)
  app
}

test "no two things share a letter, and each letter selects its thing" {
  kind = each(Kind.all)
  app = after("{letter_of(kind)}")
  expect app.screen == :gear and app.selected == kind
}

test "the selection wraps round the list" {
  var app = after(" ")
  app.press(:up)
  expect app.selected == :aid
  app.press(:down)
  expect app.selected == :tent
}

test "three keys put the coat on and the rest back" {
  app = after("ccr")
  expect app.hike.is_wearing(:coat) and app.hike.kit.laid_out().is_empty() and app.screen == :moor
}

test "walking away from gear takes a y, however often the arrow is pressed" {
  var app = after("lu ")
  for _ in 0..3 { app.press(:right) }
  expect app.hike.kit.is_laid_out(:lamp) and app.notice.contains("still laid out")
  app.type_in("yy")
  expect app.hike.kit.is_left_behind(:lamp) and app.hike.kit.here.x == 1
}

test "quitting takes two presses in a row" {
  expect not after("q").has_quit and not after("qzq").has_quit and after("qq").has_quit
}
