// Draws the part of the moor that's around the walker, with two columns to a square.
import extra/tui { Frame, Run }
import ./gear { Kind }
import ./hike { Hike }
import ./moor { Terrain }
import ./pack_view
import ./paint { Rgb, bold, ink, rgb }
import ./square { Square }
import ./weather { Sky }

// `dropped` is the mark for a thing that lies there. A river's still shows whether she can wade in.
pub type Look { glyphs: [Str; 3], color: u32, ground: u32, dropped: Str = "!!" }

pub table look(terrain: Terrain) -> Look {
  :path    => Look { glyphs: ["··", "··", "··"], color: 0x4a3c22, ground: 0xa8935f }
  :heather => Look { glyphs: [", ", " .", "  "], color: 0xc99ad0, ground: 0x574058 }
  :wood    => Look { glyphs: ["♣ ", " ♣", "♣♣"], color: 0x6fbf5f, ground: 0x1f4226 }
  :bog     => Look { glyphs: ["\"_", "_\"", "\"\""], color: 0xa3ad62, ground: 0x3d4530 }
  :tops    => Look { glyphs: ["^ ", " ^", "/\\"], color: 0xd6d3cb, ground: 0x6b6965 }
  :river   => Look { glyphs: ["~~", "~ ", " ~"], color: 0xc4e4ff, ground: 0x3570a8, dropped: "!~" }
  :bridge  => Look { glyphs: ["══", "══", "══"], color: 0x2e2416, ground: 0xd2b880 }
  :stile   => Look { glyphs: ["╪╪", "╪╪", "╪╪"], color: 0x2e2416, ground: 0xe0a050 }
  :gate    => Look { glyphs: ["][", "][", "]["], color: 0x2e2416, ground: 0xd2b880 }
  :bothy   => Look { glyphs: ["⌂ ", "⌂ ", "⌂ "], color: 0xfff0c0, ground: 0xb8482c }
  :station => Look { glyphs: ["⚑ ", "⚑ ", "⚑ "], color: 0xb8282c, ground: 0xf0ead8 }
  :wall    => Look { glyphs: ["▓▓", "▓▓", "▓▓"], color: 0x9a9a94, ground: 0x303030 }
  :tarn    => Look { glyphs: ["≈≈", "≈≈", "≈≈"], color: 0x4f86b8, ground: 0x16304f }
}

pub const spate = Look {
  glyphs: ["§§", "§§", "§§"],
  color: 0xffffff,
  ground: 0x8a5424,
  dropped: "!§",
}

fn look_of(walk: Hike, square: Square) -> Look {
  terrain = walk.moor.at(square)
  if terrain is :river and walk.has_spate() { spate } else { look(terrain) }
}

const night = rgb(0x0a1030)
const mist = rgb(0x9aa2aa)
const unknown = rgb(0x0e0f11)

// One square of this look, for the map's key.
pub fn Look.sample(self) -> Run {
  Run { text: @glyphs[0], style: ink(rgb(@color), rgb(@ground)) }
}

// She's drawn left of the middle, since most of what matters is ahead of her.
pub fn draw(walk: Hike, columns: Int) -> Frame {
  across = min(columns / 2, moor.width)
  first = (walk.kit.here.x - across / 3).clamp(0, moor.width - across)
  var frame = Frame.new((2 * across, moor.height))
  for y in 0..moor.height {
    for x in first..first + across {
      draw_square(edit frame, 2 * (x - first), walk, Square { x, y })
    }
  }

  frame
}

// The walker or a dropped thing is drawn over the ground.
fn draw_square(edit frame: Frame, column: Int, walk: Hike, square: Square) {
  drawn = look_of(walk, square)
  draw_ground(edit frame, column, walk, square, drawn)
  if square == walk.kit.here {
    frame.put(column, square.y, "@", bold(paint.paper, paint.chalk))
  } else if dropped_at(walk, square) is some(kind) {
    frame.put(column, square.y, drawn.dropped, bold(paint.paper, pack_view.color_of(kind)))
  }
}

// A thing that she knows to be lying on this square.
fn dropped_at(walk: Hike, square: Square) -> Kind? {
  walk.kit.kinds_at(:lying(square)).first_where(kind => not walk.is_unmissed(kind))
}

// Land that she hasn't seen is blank. Rain shows there, and on open ground.
fn draw_ground(edit frame: Frame, column: Int, walk: Hike, square: Square, drawn: Look) {
  is_known = walk.seen.has(square) or square == walk.moor.finish
  ground = if is_known { in_light(rgb(drawn.ground), walk, square) } else { unknown }
  glyph = if is_known { drawn.glyphs[scatter(square, 0) % 3] } else { "  " }
  frame.put(column, square.y, glyph, ink(in_light(rgb(drawn.color), walk, square), ground))

  is_open_ground = not is_known or walk.moor.at(square) is :heather | :bog | :tops
  if is_open_ground and falling(walk.sky(), scatter(square, walk.time)) is some(drop) {
    frame.put(column + 1, square.y, drop, ink(ground.blend(paint.water, 60), ground))
  }
}

// What she only remembers is darker than what she can see.
fn in_light(color: Rgb, walk: Hike, square: Square) -> Rgb {
  if walk.can_see(square) {
    return if walk.is_dark() { color.blend(night, 25) } else { color }
  }

  if walk.is_dark() { return color.blend(night, 65) }
  if walk.sky() is :mist { color.blend(mist, 50) } else { color.blend(unknown, 35) }
}

fn falling(sky: Sky, roll: Int) -> Str? {
  match sky {
    :rain if roll % 4 == 0 => "/"
    :drizzle if roll % 7 == 0 => "'"
    else => none
  }
}

// A number that looks random, but is the same each time that the screen is drawn.
fn scatter(square: Square, time: Int) -> Int {
  mixed = (u32.wrap(square.x + 101 * square.y + 7919 * time) *% 0x9e3779b1)
  Int(((mixed ^ (mixed >> 15)) *% 0x85ebca6b) >> 16)
}
