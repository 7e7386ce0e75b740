// Looks at the game on terminals that have more or fewer colours.
import ./legibility { readable_text }
import ./window { left, on_moor, right, roomy, tiny }

// What can be read on moor 7 after these keys.
fn seen_after(keys: Str, palette: ColorSupport) -> Text {
  var window = on_moor(7, keys, roomy, palette)
  readable_text(window.frame(), palette)
}

test "with 16 colours, all of the row that's picked can be read" {
  expect seen_after("b", :ansi16).contains("▸b sleeping bag   under 5  dry      0%  6")
}

test "with 16 colours, paths and woods have their marks in the help" {
  help = seen_after("?", :ansi16)
  expect help.contains("·· path") and help.contains("♣  wood")
}

test "with 16 colours, the river and the land that she remembers have their marks at night" {
  rows = seen_after("ccjjr" + right.repeat(8) + "z".repeat(20), :ansi16).lines()
  her_row = rows.find_where(row => row.contains("@")) else panic("she's on the map")
  her = rows[her_row].char_list().find('@') else panic("it's in that row")
  expect rows[0].contains("20:59") and rows[her_row + 1].char_list()[her..her + 2].has('~')
  land = rows[3..18].flat_map(row => row.char_list().first_items(44).map(mark => mark))
  expect [',', '♣', '^', '≈'].all(mark => land.has(mark))
}

// Random play looks at the map in all weathers, but doesn't open a preview or shrink the window.
test "every character can be read on each kind of screen, with any number of colours" {
  palette = each(legibility.palettes)
  size = each(roomy, tiny)
  keys = each("", "?", "q", "b+", "lp{left}", "tuxc+vef", "z".repeat(18) + "ve", "z".repeat(120))
  var window = on_moor(7, keys, size, palette)
  frame = window.frame()
  expect readable_text(frame, palette) == frame.text()
}

fn mark_in(style: Style, palette: ColorSupport) -> Frame {
  var frame = Frame.new((1, 1))
  frame.put(0, 0, "x", style)
  make_readable(edit frame, palette)
  frame
}

test "any colour can be read on any other, which is left as it is" (ink: Rgb, ground: Rgb) {
  palette = each(legibility.palettes)
  frame = mark_in(Style { ..paint.ink(ink, ground), bold: each(false, true) }, palette)
  expect readable_text(frame, palette) == frame.text()
  expect frame.runs()[0][0].style.background == ground.color()
}

// Between them, these become each of the 16.
test "a mark that's the same colour as its background can be read" {
  levels: [u8; 5] = [0, 60, 135, 200, 255]
  color = Rgb { red: each(levels), green: each(levels), blue: each(levels) }
  palette = each(legibility.palettes)
  expect readable_text(mark_in(paint.bold(color, color), palette), palette).contains("x")
}

test "what can be read already is left as it is, and so is everything without colour" {
  (clear, hidden) = (paint.bold(paint.amber), paint.bold(paint.paper))
  expect mark_in(clear, each(legibility.palettes)).runs()[0][0].style == clear
  expect mark_in(hidden, :no_color).runs()[0][0].style == hidden
}
