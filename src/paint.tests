// Looks at the game on terminals that have more or fewer colours.
import colors { ColorSupport }
import extra/term_ui as ui
import ./app { App }
import ./legibility { readable_text }
import ./view

// What can be read on moor 7 after these keys.
fn seen_after(keys: Str, palette: ColorSupport) -> Text {
  var game = App.new(7), session = ui.Session.new((80, 24))
  session.send_keys(keys)
  frame = session.render((edit provider) => with ui.View = edit provider { view.show(edit game) })
  readable_text(frame, palette)
}

test "with 16 colours, all of the row that's picked can be read" {
  expect seen_after("b", :ansi16).contains("▸b sleeping bag   under 5  dry      0%  6")
}

test "with 16 colours, paths and woods have their marks in the help" {
  help = seen_after("?", :ansi16)
  expect help.contains("·· path") and help.contains("♣  wood")
}

test "with 16 colours, the river and the land that she remembers have their marks at night" {
  rows = seen_after("ccjjr" + "\x1b[C".repeat(8) + "z".repeat(20), :ansi16).lines()
  her_row = rows.find_where(row => row.contains("@")) else panic("she's on the map")
  her = rows[her_row].char_list().find('@') else panic("it's in that row")
  expect rows[0].contains("20:59") and rows[her_row + 1].char_list()[her..her + 2].has('~')
  land = rows[3..18].flat_map(row => row.char_list().first_items(44).map(mark => mark))
  expect [',', '♣', '^', '≈'].all(mark => land.has(mark))
}
