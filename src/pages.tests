// The help, and the page that ends a walk.
import ./window { on_moor, right, screen_after, up }

test "? shows the help, and the next key only closes it" {
  expect screen_after(1, "?").contains("moor 1") and screen_after(1, "?").contains("snags badly")
  expect screen_after(1, "?z") == screen_after(1, "")
}

test "the help explains the mark" {
  expect screen_after(1, "?")
    .lines()
    .any(line => line.contains("*") and line.contains("in the way"))
}

test "the help explains wanting" {
  expect screen_after(1, "?").lines().any(line => line.contains("+") and line.contains("want it"))
}

test "the help explains a spate, and it all fits 80 by 24" {
  var window = on_moor(7, "?")
  help = window.screen()
  expect help.contains(
    "§§ Rivers are in spate in hard rain, and for two hours after. No wading in!"
  )
  expect help.contains("The journal says when they fall, and there's always a way by the bridges.")
  expect help.contains("!! A dropped thing. On a river it's !§ in spate, and otherwise !~.")
  expect help.contains("Enter does it, Esc goes back")
  expect help.contains("bridge      dry, even in spate")
  expect help.contains("IT FIT THIS MORNING  moor 7") and help.contains("Sun and bothies dry it.")
}

// Waiting this long ends any walk.
const wait_it_out = "z".repeat(120)

test "the end of a walk says how it went, and offers the same moor or the next" {
  expect screen_after(1, wait_it_out).contains("mountain rescue")
  expect screen_after(1, wait_it_out + "g") == screen_after(1, "")
  expect screen_after(1, wait_it_out + "n?").contains("moor 2")
}

test "a walker who's rescued scores nothing, and the page names what she left on the moor" {
  var window = on_moor(7, "tu {right}y{up}tt ")
  screen = window.type_in(wait_it_out)
  expect screen.contains("mountain rescue") and screen.contains("Day 1 17:08")
  expect screen.words().list().join(" ").contains("Score on moor 7 0 ")
  expect screen.contains("Still on the moor: tent.")
}

test "after the last moor comes moor 0" {
  var window = on_moor(4294967295, wait_it_out)
  expect window.type_in("n?").lines()[0].trim() == "IT FIT THIS MORNING  moor 0"
}
