// The pages of text: how to play, and how the walk ended.
import extra/tui { Frame, Run }
import ./gear { Kind }
import ./hike { Ending, Hike }
import ./moor { Terrain }
import ./moor_view
import ./paint { bold, ink }
import ./score { Award }
import ./status_view

const story = """
  Cross the moor eastward, and catch the last train at 18:00 on day 3. If her
  warmth runs out, the walk is over. Bring everything home if you can.
  To reach a thing, she lays out all that's above it, in whatever is falling.
  Damp or hastily folded gear comes back bigger. What won't go in dangles,
  where it slows her, snags and can be pulled off. Sun and bothies dry it.
  """

const spate_note = "Rivers are in spate in hard rain, and for two hours after. No wading in!"
const bridge_note = "The journal says when they fall, and there's always a way by the bridges."
const dropped_note = "A dropped thing. On a river it's !§ in spate, and otherwise !~."

const ground_notes: List<(Terrain, Text)> = [
  (:path, "quick"),
  (:heather, "slower"),
  (:bog, "slow, wets feet"),
  (:tops, "cold, far views"),
  (:wood, "shelters, snags"),
  (:stile, "snags badly"),
  (:gate, "doesn't snag"),
  (:river, "wets, splashes"),
  (:bridge, "dry, even in spate"),
  (:bothy, "a roof and a fire"),
  (:wall, "no way"),
  (:tarn, "no way"),
]

const key_notes: List<(Text, Text)> = [
  ("arrows", "walk"),
  ("space", "open or close the gear list"),
  ("letter", "pick that thing; again to use it"),
  ("*", "  marks what's in the way of it"),
  ("u p h", "  lay out, pack by hand, or hang"),
  ("+", "  want it on top (two at most)"),
  ("r", "repack all that's out, neatly"),
  ("x", "stuff it all in: quick but bulky"),
  ("d", "lay out all wet gear to dry"),
  ("e", "empty the pack"),
  ("z", "wait half an hour"),
  ("q", "quit"),
  ("v", "preview a plan to pack all that she can, with what's wanted on top"),
  ("e f", "  switch it: quick or full, neat or hasty. Enter does it, Esc goes back"),
]

pub fn draw_help(edit frame: Frame, seed: u32) {
  frame.put(2, 0, "IT FIT THIS MORNING", bold(paint.amber))
  frame.put(23, 0, "moor {seed}", ink(paint.faded))
  for row, line in story.lines() { frame.put(2, 1 + row, line, ink(paint.chalk)) }
  moor_view.draw_spate_sample(edit frame, 2, 6)
  frame.put(5, 6, spate_note, ink(paint.chalk))
  frame.put(5, 7, bridge_note, ink(paint.chalk))
  frame.put(2, 8, "!!", bold(paint.paper, paint.amber))
  frame.put(5, 8, dropped_note, ink(paint.chalk))
  for row, (key, action) in key_notes {
    frame.put(2, 9 + row, key, bold(paint.amber))
    frame.put(9, 9 + row, action, ink(paint.faded))
  }

  for row, (terrain, note) in ground_notes {
    moor_view.draw_sample(edit frame, 45, 9 + row, terrain)
    frame.put(48, 9 + row, terrain.title, ink(paint.chalk))
    frame.put(60, 9 + row, note, ink(paint.faded))
  }

  status_view.draw_keys(edit frame, frame.rows - 1, [
    (" Any key", "to walk on"),
    ("?", "shows this again"),
  ])
}

table headline(ending: Ending) -> Str {
  :caught_train => "She drops her pack on the platform, and the train comes in."
  :missed_train => "Far off, a whistle. The last train has gone without her."
  :rescued      => "Too cold to go on, she's brought down by mountain rescue."
}

// This takes the map's place, so the pack stays in view as it ended up.
pub fn draw_ending(edit frame: Frame, top: Int, walk: Hike, ending: Ending, seed: u32) {
  draw_paragraph(edit frame, top + 1, Run { text: headline(ending), style: bold(paint.chalk) })
  awards = score.awards(walk)
  total = Award { reason: "Score on moor {seed}", points: awards.sum(award => award.points) }
  for index, award in awards + [total] {
    style = if index == awards.size { bold(paint.amber) } else { ink(paint.chalk) }
    frame.put(1, top + 4 + index, award.reason.pad_end(36) + "{award.points}".pad_start(5), style)
  }

  lost = Kind.all.filter(kind => walk.kit.is_left_behind(kind)).map(kind => kind.title)
  if lost.is_empty() { return }
  text = "Still on the moor: {lost.join(", ")}."
  draw_paragraph(edit frame, top + 10, Run { text, style: ink(paint.faded) })
}

pub fn draw_paragraph(edit frame: Frame, top: Int, run: Run) {
  for row, line in tui.wrap([run], 41) { frame.put_row(1, top + row, line) }
}
