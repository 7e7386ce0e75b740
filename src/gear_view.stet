// Draws the list of gear, which takes the map's place while the pack is open.
import extra/tui { Frame }
import ./app
import ./gear { Kind, Wanted }
import ./hike { Hike }
import ./kit { Aim }
import ./pack_view
import ./paint { bold, ink, rgb }
import ./status_view

const highlight = rgb(0x343a42)

pub fn draw(edit frame: Frame, top: Int, walk: Hike, selected: Kind, wanted: Wanted) {
  frame.put(10, top, "+", bold(paint.amber))
  frame.put(12, top, "want  where    water      cells", ink(paint.faded))
  in_the_way = walk.kit.in_the_way(selected)
  for index, kind in Kind.all {
    row = top + 1 + index
    draw_row(edit frame, row, walk, kind, kind == selected, wanted)
    if in_the_way.has(kind) { frame.put(0, row, "*", ink(paint.chalk)) }
  }

  below = top + 1 + Kind.all.size
  frame.put(1, below, purpose(walk, selected), ink(pack_view.color_of(selected)))
  frame.put(1, below + 1, effort(walk, selected), ink(paint.chalk))
  action = if walk.is_wearing(selected) { "take off" } else { "use" }
  status_view.draw_keys(edit frame, below + 2, [
    ("↵", action),
    ("p", "pack"),
    ("u", "lay out"),
    ("h", "hang"),
  ])
}

// Shows the thing that's being packed by hand, and what each fold would cost.
pub fn draw_aiming(edit frame: Frame, top: Int, walk: Hike, kind: Kind, aim: Aim) {
  item = walk.kit.item(kind)
  frame.put(1, top + 1, "Packing the {kind.title}", bold(pack_view.color_of(kind)))
  frame.put_frame(2, Size(top + 2), pack_view.draw_held(item, aim))
  for index, fold in gear.Fold.all.filter(fold => walk.possible_fold(kind, fold) == fold) {
    cells = gear.size(kind, item.wetness(), fold).with_noun("cell", "cells")
    manner = if kind.is_soft() { "{item.wetness().name} and {fold.name}" } else { "rigid" }
    (mark, color) = if fold == aim.fold { ("▸", paint.chalk) } else { (" ", paint.faded) }
    frame.put(
      0,
      top + 12 + index,
      "{mark}{manner}: {cells}, {hike.minutes_to_pack(kind, fold)} min",
      ink(color),
    )
  }

  if not walk.kit.settled(kind, aim).is_inside() {
    frame.put(1, top + 14, "It would stick out of the top.", ink(paint.alarm))
  }
}

fn draw_row(
  edit frame: Frame,
  row: Int,
  walk: Hike,
  kind: Kind,
  is_selected: Bool,
  wanted: Wanted,
) {
  item = walk.kit.item(kind)
  ground = if is_selected { highlight } else { paint.paper }
  frame.put(0, row, (if is_selected { "▸" } else { " " }).pad_end(44), ink(paint.chalk, ground))
  frame.put(1, row, "{app.letter_of(kind)}", bold(paint.amber, ground))
  frame.put(3, row, kind.title, ink(pack_view.color_of(kind), ground))
  if wanted.find(kind) is some(index) {
    frame.put(16, row, "{index + 1}", bold(paint.amber, ground))
  }

  place_color = if item.place is :packed(_, _) { paint.faded } else { paint.chalk }
  frame.put(18, row, whereabouts(walk, kind), ink(place_color, ground))
  if walk.kit.is_left_behind(kind) { return }

  if kind.is_soft() {
    water_color = if item.wetness() is :dry { paint.faded } else { paint.water }
    percent = "{item.water / 10}%".pad_start(5)
    frame.put(27, row, "{item.wetness().name.pad_end(6)}{percent}", ink(water_color, ground))
  }

  fold = if item.place is :packed(aim, _) { aim.fold } else { gear.Fold.neat }
  swelling = gear.size(kind, item.wetness(), fold) - kind.cells
  frame.put(40, row, "{kind.cells}", ink(paint.faded, ground))
  if swelling > 0 { frame.put(41, row, "+{swelling}", bold(paint.alarm, ground)) }
}

pub fn whereabouts(walk: Hike, kind: Kind) -> Text {
  match walk.kit.item(kind).place {
    :packed(_, _) if walk.kit.is_covered(kind) => "under {walk.kit.in_the_way(kind).size}"
    :packed(_, _) => "on top"
    :dangling => "dangling"
    :worn => "worn"
    :lying(_) if walk.kit.is_left_behind(kind) => "gone"
    :lying(_) if kind is :tent and walk.is_tent_up => "pitched"
    :lying(_) => "laid out"
  }
}

fn purpose(walk: Hike, kind: Kind) -> Text {
  match kind {
    :tent => "Shelters her, and all that's laid out."
    :bag if walk.would_sleep_until_dawn() => "Sleep until dawn. It's only warm if dry."
    :bag => "Nap two hours, or after 18:00 until dawn."
    :jumper => "Warm while it's dry. Sweaty in the sun."
    :coat => "Keeps rain off her. Sweaty in the sun."
    :towel => "Takes the water out of her clothes."
    :socks => "Swap them for wet ones, which tire her."
    :map => "Shows the way, and stops her straying."
    :stove => "Tea restores warmth. Gas for {walk.brews}."
    :food => "Restores energy. {walk.meals.with_noun("meal", "meals")} left."
    :wellies => "Dry and quick in bog and river, else slow."
    :lamp => "Lights the night. Lasts {walk.battery} min, if worn."
    :aid => "Straps up a turned ankle."
  }
}

fn effort(walk: Hike, kind: Kind) -> Text {
  if walk.is_wearing(kind) { return "She has it on." }
  if walk.is_unmissed(kind) { return "It was here a moment ago." }
  if walk.kit.item(kind).place is :lying(square) {
    if square == walk.kit.here { return "It's on the ground beside her." }
    (east, south) = (square.x - walk.kit.here.x, square.y - walk.kit.here.y)
    legs = [(-east, "west"), (east, "east"), (-south, "north"), (south, "south")]
    return "It lies {legs.filter(leg => leg.0 > 0).map(leg => "{leg.0} {leg.1}").join(" and ")}."
  }

  covers = walk.kit.in_the_way(kind).size
  work = if covers == 0 { "Nothing" } else { covers.with_noun("thing", "things") }
  "{work} to lay out first: {walk.minutes_to_reach(kind)} min."
}
