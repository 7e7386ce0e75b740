// Putting back all that's laid out. refitting.tests tries that at random.
import ./kit { flat }

test "in dry weather, a neat repack puts everything back as it was" (seed: u32, kind: Kind) {
  var hike = hike_over([], :clear, seed)
  before = hike.kit
  hike.reach(kind)
  hike.repack(:neat)
  expect hike.kit.items == before.items and hike.kit.here == before.here
  expect hike.repack(:neat) fails :nothing_laid_out
}

test "after rain or haste it no longer fits, and the overflow dangles" {
  (sky, fold) = each((Sky.rain, Fold.neat), (Sky.clear, Fold.hasty))
  var hike = hike_over([], sky, u32(each(0..5)))
  hike.lay_out_everything()
  hike.repack(fold)
  expect hike.kit.laid_out().is_empty() and not hike.kit.kinds_at(:dangling).is_empty()
}

test "once everything is dry and laid out, it fits as it did this morning" {
  var hike = hike_over([:bothy], :rain, u32(each(0..5)))
  morning_cells = hike.kit.items.map(item => item.cells())
  hike.lay_out_everything()
  hike.repack(:hasty)
  hike.walk(:east)
  hike.lay_out_everything()
  for _ in 0..2 { hike.wait() }
  hike.repack(:neat)
  expect hike.kit.items.map(item => item.cells()) == morning_cells
}

test "below 30% warmth, a neat repack comes out hasty" {
  (warmth, cells) = each((30 * body.percent, 8), (30 * body.percent - 1, 10))
  var hike = hike_on(:path, :cloud, [(:tent, 0)])
  hike.reach(:tent)
  hike.body.warmth = warmth
  hike.repack(:neat)
  expect hike.kit.item(:tent).cells().size == cells
}

test "a repack keeps the order that she chose before her last step" {
  var hike = hike_over([:path], :clear)
  hike.lay_out_everything()
  for kind in [Kind.lamp, Kind.tent] { hike.pack(kind, flat(0)) }
  chosen = hike.kit.item(:tent)
  hike.walk(:east)
  hike.reach(:lamp)
  hike.repack(:neat)
  expect hike.kit.item(:tent) == chosen and hike.kit.in_the_way(:lamp) == [:tent]
}

test "a repack doesn't retrace her digging if the layout from her last step does as well" {
  var hike = hike_on(:path, :clear, [(:tent, 0), (:lamp, 0)])
  before = hike.kit.items
  hike.lay_out_everything()
  for kind in [Kind.lamp, Kind.tent] { hike.pack(kind, flat(2)) }
  hike.reach(:lamp)
  hike.repack(:neat)
  expect hike.kit.items == before
}
