// The pages of text: how to play, and how the walk ended.
import extra/tui { Frame, Run }
import ./gear { Kind }
import ./hike { Ending, Hike }
import ./moor { Terrain }
import ./moor_view
import ./paint { bold, ink }
import ./score { Award }
import ./status_view

const story = """
  Cross the moor eastward, and catch the last train at 18:00 on day 3. If her
  warmth runs out, the walk is over. Bring everything home if you can.
  To reach a thing, she lays out all that's above it, in whatever is falling.
  Damp or hastily folded gear comes back bigger. What won't go in dangles,
  where it slows her, snags and can be pulled off. Sun and bothies dry it.
  """

// A mark on the map that takes more than a few words to explain.
data MapNote { sample: Run, lines: List<Text> }

const map_notes: List<MapNote> = [
  MapNote {
    sample: moor_view.spate.sample(),
    lines: [
      "Rivers are in spate in hard rain, and for two hours after. No wading in!",
      "The journal says when they fall, and there's always a way by the bridges.",
    ],
  },
  MapNote {
    sample: Run { text: "!!", style: bold(paint.paper, paint.amber) },
    lines: ["A dropped thing. On a river it's !§ in spate, and otherwise !~."],
  },
]

const ground_notes: List<(Terrain, Text)> = [
  (:path, "quick"),
  (:heather, "slower"),
  (:bog, "slow, wets feet"),
  (:tops, "cold, far views"),
  (:wood, "shelters, snags"),
  (:stile, "snags badly"),
  (:gate, "doesn't snag"),
  (:river, "wets, splashes"),
  (:bridge, "dry, even in spate"),
  (:bothy, "a roof and a fire"),
  (:wall, "no way"),
  (:tarn, "no way"),
]

const key_notes: List<(Text, Text)> = [
  ("arrows", "walk"),
  ("space", "open or close the gear list"),
  ("letter", "pick that thing; again to use it"),
  ("*", "  marks what's in the way of it"),
  ("u p h", "  lay out, pack by hand, or hang"),
  ("+", "  want it on top (two at most)"),
  ("r", "repack all that's out, neatly"),
  ("x", "stuff it all in: quick but bulky"),
  ("d", "lay out all wet gear to dry"),
  ("e", "empty the pack"),
  ("z", "wait half an hour"),
  ("q", "quit"),
  ("v", "preview a plan to pack all that she can, with what's wanted on top"),
  ("e f", "  switch it: quick or full, neat or hasty. Enter does it, Esc goes back"),
]

// The help has a title, the story, the map's notes, the keys beside the kinds of ground, and a last
// row of its own keys. That fills the smallest window, so a new line has to replace an old one.
const story_top = 1
const map_notes_top = story_top + story.lines().size
const lists_top = map_notes_top + map_notes.sum(note => note.lines.size)
pub const help_rows = lists_top + max(key_notes.size, ground_notes.size) + 1

pub fn draw_help(edit frame: Frame, seed: u32) {
  frame.put(2, 0, "IT FIT THIS MORNING", bold(paint.amber))
  frame.put(23, 0, "moor {seed}", ink(paint.faded))
  for row, line in story.lines() { frame.put(2, story_top + row, line, ink(paint.chalk)) }

  var top = map_notes_top
  for note in map_notes {
    frame.put(2, top, note.sample.text, note.sample.style)
    for row, line in note.lines { frame.put(5, top + row, line, ink(paint.chalk)) }
    top += note.lines.size
  }

  for row, (key, action) in key_notes {
    frame.put(2, lists_top + row, key, bold(paint.amber))
    frame.put(9, lists_top + row, action, ink(paint.faded))
  }

  for row, (terrain, note) in ground_notes {
    sample = moor_view.look(terrain).sample()
    frame.put(45, lists_top + row, sample.text, sample.style)
    frame.put(48, lists_top + row, terrain.title, ink(paint.chalk))
    frame.put(60, lists_top + row, note, ink(paint.faded))
  }

  status_view.draw_keys(edit frame, frame.rows - 1, [
    (" Any key", "to walk on"),
    ("?", "shows this again"),
  ])
}

table headline(ending: Ending) -> Str {
  :caught_train => "She drops her pack on the platform, and the train comes in."
  :missed_train => "Far off, a whistle. The last train has gone without her."
  :rescued      => "Too cold to go on, she's brought down by mountain rescue."
}

// This takes the map's place, so the pack stays in view as it ended up.
pub fn draw_ending(edit frame: Frame, top: Int, walk: Hike, ending: Ending, seed: u32) {
  draw_paragraph(edit frame, top + 1, Run { text: headline(ending), style: bold(paint.chalk) })
  awards = score.awards(walk)
  total = Award { reason: "Score on moor {seed}", points: awards.sum(award => award.points) }
  for index, award in awards + [total] {
    style = if index == awards.size { bold(paint.amber) } else { ink(paint.chalk) }
    frame.put(1, top + 4 + index, award.reason.pad_end(36) + "{award.points}".pad_start(5), style)
  }

  lost = Kind.all.filter(kind => walk.kit.is_left_behind(kind)).map(kind => kind.title)
  if lost.is_empty() { return }
  text = "Still on the moor: {lost.join(", ")}."
  draw_paragraph(edit frame, top + 10, Run { text, style: ink(paint.faded) })
}

pub fn draw_paragraph(edit frame: Frame, top: Int, run: Run) {
  for row, line in tui.wrap([run], 41) { frame.put_row(1, top + row, line) }
}
