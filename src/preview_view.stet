// Draws what a plan would come to, which takes the map's place until it's carried out or closed.
import extra/tui { Frame, Run }
import ./app { Preview }
import ./gear_view
import ./hike { Hike, Scope }
import ./pack_view
import ./pages
import ./paint { bold, ink }

table summary(scope: Scope) -> Str {
  :quick => "Quick plan: what's packed stays put."
  :full  => "Full plan: all that's packed comes out."
}

pub fn draw(edit frame: Frame, top: Int, walk: Hike, preview: Preview) {
  (plan, after) = (preview.plan, preview.after)
  frame.put(1, top + 1, summary(plan.scope), bold(paint.chalk))
  is_too_numb = plan.fold is :neat and walk.body.is_numb()
  caveat = if is_too_numb { ", but hasty while she's numb" } else { "" }
  frame.put(1, top + 2, "Folds are {plan.fold.name}{caveat}.", ink(paint.faded))
  if after.ending is not none {
    return frame.put(1, top + 4, "The walk would end first.", bold(paint.alarm))
  }

  minutes = (after.time - walk.time).with_noun("minute", "minutes")
  cost = if preview.is_idle(walk) { "Nothing to do." } else { "It would take {minutes}." }
  frame.put(1, top + 4, cost, bold(paint.chalk))
  for index, kind in plan.wanted {
    row = top + 6 + index
    frame.put(1, row, "{index + 1}", bold(paint.amber))
    frame.put(3, row, kind.title, ink(pack_view.color_of(kind)))
    frame.put(18, row, gear_view.whereabouts(after, kind), ink(paint.chalk))
  }

  if plan.wanted.is_empty() {
    frame.put(1, top + 6, "Want things on top with + in the gear list.", ink(paint.faded))
  }

  pages.draw_paragraph(edit frame, top + 9, dangling_in(after))
}

fn dangling_in(after: Hike) -> Run {
  titles = after.kit.kinds_at(:dangling).map(kind => kind.title)
  if titles.is_empty() {
    return Run { text: "Nothing would dangle.", style: ink(paint.chalk) }
  }

  Run { text: "Would dangle: {titles.join(", ")}.", style: ink(paint.amber) }
}
