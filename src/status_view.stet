// Draws the rows above and below the map: the clock, the forecast, the walker's state and the
// journal.
import extra/tui { Frame, Run }
import ./body { Level }
import ./hike { Hike, Note }
import ./pack_view
import ./paint { Rgb, bold, ink, rgb }
import ./square { Direction }
import ./weather { Sky }
import ./gear

table sky_color(sky: Sky) -> u32 {
  :clear   => 0xf0d070
  :cloud   => 0xb0b4b8
  :mist    => 0xd8d0f0
  :drizzle => 0x8fd0e0
  :rain    => 0x5a9cf8
}

// Each forecast hour has its time above it. One that's only a guess has a question mark.
pub fn draw_forecast(edit frame: Frame, walk: Hike) {
  frame.put(1, 0, weather.clock(walk.time), bold(paint.chalk))
  (here, station) = (walk.kit.here, walk.moor.finish)
  to_go = (station.x - here.x).abs() + (station.y - here.y).abs()
  frame.put(1, 1, "{to_go.with_noun("square", "squares")} left", ink(paint.faded))
  for ahead in 0..=weather.forecast_hours {
    then = walk.time + ahead * weather.hour
    sky = walk.weather.forecast(walk.time, ahead)
    column = frame.columns - 62 + 9 * ahead
    hour = if ahead == 0 { "now" } else { "{(then % weather.day / weather.hour).zero_pad(2)}:00" }
    frame.put(column, 0, hour + if weather.is_dark(then) { " ☾" } else { "" }, ink(paint.faded))
    color = rgb(sky_color(sky))
    style = if ahead == 0 { bold(paint.paper, color) } else { ink(color) }
    frame.put(column, 1, sky.name + if ahead > 1 { "?" } else { "" }, style)
  }
}

// The trends are those that she'd have if she walked on as she is, or stayed under the roof that
// she has.
pub fn draw_walker(edit frame: Frame, row: Int, walk: Hike) {
  walker = walk.body
  is_indoors = walk.shelter_at(walk.kit.here) is :bothy | :tent
  now = walk.conditions(if is_indoors { :resting } else { :walking })
  trend = walker.warmth_change(now)
  var runs = meter("warmth", walker.warmth, rgb(0xf09a5a))
  runs.push(Run {
    text: arrows(trend),
    style: bold(if trend < 0 { paint.alarm } else { paint.faded }),
  })

  runs.append(meter("energy", walker.energy, rgb(0x8fc86a)))

  var troubles = List<Str>()
  clothes = gear.wetness_of(walker.clothes)
  if clothes is not :dry { troubles.push(clothes.name) }
  if walker.has_wet_feet() { troubles.push("wet feet") }
  if walker.is_limping { troubles.push("limp") }
  if walker.is_sweating(now) { troubles.push("sweating") }
  if walker.is_numb() { troubles.push("numb") }
  if walker.is_weary() { troubles.push("weary") }
  runs.push(Run { text: "  " + troubles.join(", "), style: ink(paint.amber) })
  frame.put_row(0, row, runs)
}

fn arrows(trend: Int) -> Str {
  if trend <= -12 { "↓↓" } else if trend < 0 { "↓ " } else if trend > 0 { "↑ " } else { "  " }
}

fn meter(title: Str, level: Level, color: Rgb) -> List<Run> {
  filled = level.ceil_div(body.full / 10)
  [
    Run { text: " {title} ", style: ink(paint.faded) },
    Run { text: "█".repeat(filled), style: ink(if filled <= 3 { paint.alarm } else { color }) },
    Run { text: "░".repeat(10 - filled), style: ink(paint.paper.blend(color, 35)) },
  ]
}

// Notes from `first_new` on are bright, and share rows. If they still don't fit, only vital news is
// shown.
pub fn draw_journal(edit frame: Frame, top: Int, rows: Int, journal: [Note], first_new: Int) {
  earlier = journal[..first_new].last_items(rows)
  var lines = List<List<Run>>()
  for note in earlier {
    lines.push([Run { text: note.text, style: ink(paint.faded) }])
  }

  news = journal[first_new..]
  all_news = paragraph(news, frame.columns)
  vital_news = vital_news_in(news, frame.columns)
  lines.extend(
    if all_news.size > rows and not vital_news.is_empty() { vital_news } else { all_news }
  )
  for index, line in lines.last_items(rows) { frame.put_row(1, top + index, line) }
}

// All the bad news and the last all-clear, in order.
pub fn vital_news_in(notes: [Note], columns: Int) -> List<List<Run>> {
  last_all_clear = notes.find_last_where(note => note.news is :all_clear)
  var vital = List<Note>()
  for index, note in notes {
    if note.news is :bad or last_all_clear == index { vital.push(note) }
  }

  paragraph(vital, columns)
}

// Wraps the notes for a screen this wide, with a margin on each side.
fn paragraph(notes: [Note], columns: Int) -> List<List<Run>> {
  if notes.is_empty() { return [] }
  runs = notes.map(note => Run {
    text: note.text + " ",
    style: ink(if note.news is :bad { paint.amber } else { paint.chalk }),
  })

  tui.wrap(runs, columns - 2)
}

// Says what she's standing on, and how long a step each way would take.
pub fn draw_steps(edit frame: Frame, row: Int, walk: Hike) {
  frame.put(1, row, walk.moor.at(walk.kit.here).title, ink(paint.chalk))
  if walk.is_lost() {
    return frame.put(14, row, "No bearing: she may stray.", ink(paint.amber))
  }

  steps = [
    (Direction.west, "←"),
    (Direction.north, "↑"),
    (Direction.south, "↓"),
    (Direction.east, "→"),
  ]
  for index, (direction, arrow) in steps {
    minutes = walk.minutes_to(walk.kit.here.toward(direction)) else continue
    frame.put(14 + 7 * index, row, "{arrow} {minutes}m", ink(paint.faded))
  }
}

// Lists what she's wearing and what's laid out, which the picture of the pack doesn't show.
pub fn draw_loose_gear(edit frame: Frame, row: Int, walk: Hike) {
  var runs = List<Run>()
  for (title, kinds) in [(" Out:", walk.kit.laid_out()), (" Worn:", walk.kit.kinds_at(:worn))] {
    if not kinds.is_empty() { runs.push(Run { text: title, style: bold(paint.chalk) }) }
    for kind in kinds {
      runs.push(Run { text: " {kind.name}", style: ink(pack_view.color_of(kind)) })
    }
  }

  frame.put_row(0, row, runs)
}

// Each entry is a key and what it does.
pub fn draw_keys(edit frame: Frame, row: Int, keys: [(Str, Str)]) {
  var runs = List<Run>()
  for (key, action) in keys {
    runs.push(Run { text: " {key}", style: bold(paint.amber) })
    runs.push(Run { text: " {action} ", style: ink(paint.faded) })
  }

  frame.put_row(0, row, runs)
}
