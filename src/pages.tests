// The help, and the page that ends a walk.
import ./window { on_moor, right, up }

// Waiting this long ends any walk.
const wait_it_out = "z".repeat(120)

test "a walker who's rescued scores nothing, and the page names what she left on the moor" {
  var window = on_moor(7, "tu {right}y{up}tt ")
  screen = window.type_in(wait_it_out)
  expect screen.contains("mountain rescue") and screen.contains("Day 1 17:08")
  expect screen.words().list().join(" ").contains("Score on moor 7 0 ")
  expect screen.contains("Still on the moor: tent.")
}

test "after the last moor comes moor 0" {
  var window = on_moor(4294967295, wait_it_out)
  expect window.type_in("n?").lines()[0].trim() == "IT FIT THIS MORNING  moor 0"
}
