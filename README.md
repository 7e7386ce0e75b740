# It Fit This Morning

This is a terminal game about a long hike with a backpack that's packed in layers. You guide a
walker, whom the game calls "she", east across a generated moor. She has to catch the last train at
18:00 on day 3, and if her warmth runs out before then, she's rescued and the walk is over.

Everything fits in her pack when she sets out. But to reach a thing, she has to lay out all that's
above it, in whatever weather is falling, and damp or hastily folded gear comes back bigger. What
won't go in dangles outside, where it snags in woods and on stiles, and may be pulled off. So watch
the forecast, and put on top what she'll need next.

## Starting the game

    stet build
    tmp/main        # a new moor
    tmp/main 7      # moor 7, with the same land, weather and pack each time

It needs a UTF-8 terminal of at least 80 by 24. In a smaller window the game waits, and only `q`
works. It suits its shades to 16 colours, 256 or full colour, and uses none if `NO_COLOR` is set. A
walk is one sitting, and nothing is saved.

## A first walk
Start `tmp/main 7`, which opens with the help, and press these keys in order. She's the `@` on the
map. The forecast is above it, her pack is on the right, and her journal is below.

| Press | What happens | Time | The screen says |
|-|-|-|-|
| Space | The help closes. | 08:00 | "75 squares left" |
| Right, 8 times | She follows the path to a river. | 10:16 | "67 squares left" |
| `c` | You pick the raincoat, since rain is forecast. | 10:16 | "3 things to lay out first: 8 min." |
| `c` | She digs it out. | 10:25 | "She puts on the raincoat." |
| `r` | She repacks the rest. | 10:37 | "It all goes back in." |
| `z`, 3 times | She waits, and the rain comes. | 12:07 | "The rivers rise." |
| Down | She can't wade in now. | 12:07 | "The river is in spate." |
| Right | She steps onto the bridge. | 12:21 | "66 squares left" |
| `t`, `u` | She lays the tent out in the rain. | 12:23 | "Out: tent" |
| `z` | It gets wet, and swells. | 12:53 | "The tent got soaked." |
| `r` | It won't go back in. | 12:54 | "It fit this morning! Left dangling: tent." |

From here, walk on east and dry the tent in the sun or at a bothy, or press `q` twice to quit.

## Keys
| Key | What it does |
|-|-|
| Arrows | Walk. In the gear list, Up and Down pick a thing. |
| Space | Open or close the gear list. |
| A thing's letter | Pick it, and show what's in its way. Press it again, or Enter, to use it or take it off. |
| `u`, `p`, `h` | In the gear list, lay the thing out, pack it by hand, or hang it outside. |
| `+` | In the gear list, want the thing on top, or stop wanting it. Up to two are shown as 1 and 2. |
| `r`, `x` | Repack all that's laid out, folded neatly or stuffed in quickly. |
| `v` | Preview a plan for packing. |
| `d`, `e` | Lay out all the wet gear, or empty the pack. |
| `z` | Wait half an hour, perhaps for things to dry. |
| `y` | Confirm that she should walk away from gear that's laid out. |
| `?`, `q` | Show the help, or quit. Press `q` twice to give up a walk. |

Time passes only when she acts, and an action that's refused takes none. To camp for the night,
`t` `t` `b` `b` pitches the tent and gets her into the sleeping bag.

In the gear list, `*` marks each thing that she'd have to lay out first to reach the one that's
picked. In colour, the rest of the pack is shaded too. While you pack by hand, Left and Right move
the thing, Up turns it, `f` changes its fold and Down lets it go.

## Plans
A repack takes no notice of what's wanted on top, but a plan does. It leaves as little dangling as
it can, then puts wanted thing 1 on top, then wanted thing 2, and then takes the fewest minutes. So
with `f` `+` `f` `v` Enter she eats, and then leaves the food on top if she can.

The preview shows the pack as it would be, what would dangle, the minutes that it would take and
where each wanted thing would be. It allows for things that would swell or shrink as she works.
Looking costs nothing. Enter carries the plan out, and Escape, Space, `v` or `q` goes back. It opens
with neat folds and the quick plan. `f` switches to hasty folds, and `e` to the full plan.
- The quick plan moves nothing that's packed. It packs or hangs all that's laid out, and may take in
  what dangles.
- The full plan first lays out all that's packed, and then does the same.

Neither touches what she's wearing, or what lies on another square. If a plan would move nothing, or
a quick one would end with every thing where it is now, the preview says "Nothing to do.", and Enter
just goes back.

## Rivers and dropped things
The rivers are in spate while it rains hard (the forecast's "rain", not "drizzle"), and for two
hours after it stops. The journal says when they rise and fall, and the map shows a river in spate
as `§§` in place of `~~`. She can't step into one then, from a bank or a bridge, even in wellies,
and she won't stray into one when she's lost. So hurry across before the rain, go round by the
bridge, or sit it out.

What counts is the time when the step begins, and once she's in a river she can wade on or climb
out. Every moor has a way across by the bridges, though if she wades off it, a spate may still leave
her waiting.

A dropped thing is `!!` on the map. On a river it's `!§` in spate, and otherwise `!~`.

## What's proved, and what's only tested
These are the main rules that are proved. The end of a walk may cut any job short.
- There's exactly one of each thing. Packed things never overlap, stick out or float, and each fills
  as many cells as its wetness and fold say.
- A thing only comes out once nothing covers it. To reach one, she lays out just what's in its way.
- A dropped thing stays on its square, and can only be picked up there.
- A repack packs or hangs all that's laid out. It only hangs a thing that has no room when its turn
  comes, though another order might have fitted it.
- A repack gets it all back in, unless she judges that a thing has grown, or didn't come out since
  she last packed anything.
- A quick plan never leaves more dangling than a repack with that fold, if she'd finish the repack.
- Enter does just what the previewed plan worked out, unless there's nothing to do. Wanting things
  and looking at plans never changes a walk that's under way.
- A step goes one square, and never into a wall or a tarn. The rivers are in spate just when this
  page says, and a step that begins then never takes her into one from the land or a bridge.
- Every moor has a way across that's open at any hour.
- An action that's refused changes nothing, and every action is refused once the walk is over.
- During a walk, she only leaves laid-out gear or gives up when you confirm it. Ctrl-C is the
  exception, since it ends the program at once.
- In a window that's too small, no key changes the walk.

The proofs don't rule out a crash or a hang, and they rely on the build's checks of the gear's
shapes. The program checks that everything fits at the start of each walk, and that she can make
each move of a plan. It would stop if either check failed, and only tests show that they pass.

These things are only tested, by chosen cases and by random play:
- Everything on the screen, what each key does, and that the window's true size is used.
- That all text can be read in any number of colours. With 16, only xterm's shades are tried.
- That she judges rightly what has grown and what came out, that dangling is counted at dry, neat
  sizes, which layout a repack chooses, and that each shape is in one piece.
- That a plan gets what came out back in unless it has grown, and shows within a second. A slow
  model checks that packing by hand can't beat it, so long as nothing changes size while she works.
- The weather, her warmth and energy, what each thing does and when it's refused, how long things
  take, getting lost, how often things snag, when the walk ends, and the score.
- That the game can be won, but not without opening the pack. A walker who never tires or gets cold
  crosses 100 moors in time, even if the rivers never fall.
- That a moor's number gives the same walk as in earlier versions, apart from the tarns that were
  turned to bog to leave a way across.

To run the checks, use `stet prove --thorough` and then `stet test --thorough --scripts`.

## The code
| In src/ | What it has |
|-|-|
| gear, kit | Shapes, and where each thing is, with the claims about the pack |
| morning, repack_steps, best_fit | The searches for the morning's perfect fit, a repack's steps and a plan's layout |
| square, weather, body | Positions, the sky and the walker |
| moor, with way_across, crossings and tarns | The land, the rule that it can be crossed, the proof that only tarns can block it, and the search that drains them |
| hike, with walking, unpacking, repacking, planning, using and snags | One walk, and each action in it, with the claims about a walk |
| score | What a finished walk is worth |
| app | What's showing, and what each key does |
| view, the `_view` files, pages, paint, contrast | The screen |
| main | The command line and the terminal |

A file's own tests are beside it, as walking.tests is beside walking.stet. These `.tests` files
stand alone:

| In src/ | What it has |
|-|-|
| spate, first_walk | Tests of the rivers in hard rain, and of the walk on this page |
| random_play, refitting, walkers | Tests that play whole walks |
| by_hand, legibility | Slow models of the best plan, and of what can be read |
| window, routes | Helpers that type keys and read the screen, and that find the way |

test/run.stet plays the built program on a real terminal.
