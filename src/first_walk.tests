// The first walk in README.md, row by row. If one changes, the other has to.
import ./window { down, on_moor, right }

test "the README's first walk goes just as it's shown" {
  // The game opens with the help.
  var window = on_moor(7, "?")
  rows: List<(Text, Text, Text)> = [
    (" ", "08:00", "75 squares left"),
    (right.repeat(8), "10:16", "67 squares left"),
    ("c", "10:16", "3 things to lay out first: 8 min."),
    ("c", "10:25", "She puts on the raincoat."),
    ("r", "10:37", "It all goes back in."),
    ("zzz", "12:07", "The rivers rise."),
    (down, "12:07", "The river is in spate."),
    (right, "12:21", "66 squares left"),
    ("tu", "12:23", "Out: tent"),
    ("z", "12:53", "The tent got soaked."),
    ("r", "12:54", "It fit this morning! Left dangling: tent."),
  ]

  for (keys, time, words) in rows {
    screen = window.type_in(keys)
    expect screen.contains("Day 1 {time}") and screen.contains(words)
  }

  _ = window.type_in("qq")
  expect window.session.has_quit()
}
