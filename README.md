# It Fit This Morning

A long hike with a backpack packed in layers, played in the terminal.

Walk east across a generated moor, and catch the last train at 18:00 on day 3. Everything fits when
you set out. But reaching a thing means laying out all that's above it, in whatever is falling, and
damp or hastily folded gear comes back bigger. What won't go in dangles outside, where it snags in
woods and on stiles, and may be pulled off. Watch the forecast, and put on top what you'll need
next.

    stet build
    tmp/main        # a new moor
    tmp/main 7      # moor 7, with the same weather and pack each time

It needs a UTF-8 terminal of at least 80 by 24. In a smaller window the game waits, and only `q`
works. It suits its shades to 16 colours, 256 or full colour, and uses none if `NO_COLOR` is set. A
walk is one sitting, and nothing is saved.

## Rivers
The rivers are in spate while it rains hard (the forecast's "rain", not "drizzle"), and for two
hours after it stops. The journal says when they rise and fall, and its last word on them is always
true. The map shows them as `§§` in place of `~~`. She can't step into one then, even in wellies,
and won't stray into one. So hurry across before the rain, go round by the bridge, or sit it out.
What counts is the time when the step begins, and once she's in a river she can wade on or climb
out. Every moor has a way across by the bridges, though if she wades off it, a spate may still leave
her waiting.

A dropped thing is `!!` on the map. On a river it's `!§` in spate, and otherwise `!~`.

## Keys
| Key | What it does |
|-|-|
| Arrows | Walk. In the gear list, Up and Down pick a thing |
| Space | Open or close the gear list |
| A thing's letter | Pick it, and show what's in its way. Press it again, or Enter, to use it or take it off |
| `u`, `p`, `h` | In the gear list: lay the thing out, pack it by hand, or hang it outside |
| `+` | In the gear list: want the thing on top, or stop wanting it. Up to two are shown as 1 and 2 |
| `r`, `x` | Put back all that's laid out, folded neatly or stuffed in quickly |
| `v` | Preview a plan for packing |
| `d`, `e` | Lay out all the wet gear, or empty the pack |
| `z` | Wait half an hour, as for things to dry |
| `?`, `q` | Help, and quit (twice) |

In the gear list, `*` marks each thing that she'd have to lay out first to reach the one that's
picked. In colour, the rest of the pack is shaded too.

While you pack by hand, Left and Right move the thing, Up turns it, `f` changes its fold and Down
lets it go. So `c` `c` `r` digs out the raincoat, puts it on and repacks, and `t` `t` `b` `b`
pitches the tent and sleeps.

The preview shows the pack as it would be, what would dangle, the minutes that it would take and
where each wanted thing would be. Looking costs nothing. Enter carries the plan out, and Escape,
Space, `v` or `q` goes back. `f` switches between neat and hasty folds, and `e` between two plans:
- The quick plan moves nothing that's packed. It packs or hangs all that's laid out, and may take in
  what dangles. If it would leave every thing where it is, it says "Nothing to do.".
- The full plan first lays out all that's packed, and then does the same.

A plan leaves as little dangling as it can, then puts wanted thing 1 on top, then wanted thing 2,
and then takes the fewest minutes. If things swell or shrink as she works, she adapts, and the
preview already shows how that turns out. So `f` `+` `f` `v` Enter eats, and leaves the food on top
if it can be.

## What's proved, and what's tested
Proved of the pack, for every operation that moves or wets a thing:
- No two things overlap, nothing sticks out, and each rests on the bottom or on another thing.
- A packed thing doesn't move, or get wetter or drier, until it's laid out, and that only happens
  when nothing is above it. A thing that goes in never ends up under what was already there.
- A packed thing fills exactly as many cells as its wetness and its fold say, however it's turned. A
  soft thing is bigger when damp, again when soaked and again with a hasty fold, and a hard thing
  never changes.
- There's always exactly one of each thing.

Proved of a walk, though its end may cut a job short:
- What's listed as in a thing's way is all that covers it, and all that covers those, and nothing
  else, in an order in which they can come out. Reaching, using or hanging a thing moves only it and
  those, and waiting moves nothing. Unless it's refused, reaching or using a thing gets it out, with
  all that covered it laid out, and reaching it lays out all that's listed. Which uses are refused
  is only tested.
- A repack packs or hangs all that's laid out, and moves nothing else. It only hangs a thing that
  won't go in, in any column and however it's turned, when its turn comes. Another order might still
  have fitted it.
- A repack gets everything back in, unless it finds that a thing has grown, or wasn't among those
  that came out since she last packed anything. That it's right when it finds so is only tested.
- A plan leaves alone what's worn or lies on another square, and a quick one what's packed. All the
  rest ends up packed or dangling. A quick plan never leaves more dangling than a repack with that
  fold, if she'd finish the repack. That "more" is counted in cells, at dry, neat sizes, is only
  tested.
- An open preview always holds the walk as its plan would leave it, and Enter makes the walk exactly
  that, or changes nothing if there's nothing to do. That's so of every quick plan that would finish
  with each thing where it is now, and of no other plan that takes any time. During a walk, `+`, `v`
  and every other key in the preview leave the walk as it was, including her luck.
- Only a step moves her, and it goes one square, never into a wall or a tarn. It goes the way
  she chose unless she's lost, and then at worst sideways.
- The rivers are in spate just when it's raining hard, or was at most two hours ago. During a walk,
  a step is refused just when it's off the moor, into a wall or a tarn, or into a spate from outside
  a river. Every other step has a step time, though none is shown while she's lost. Lost or not, she
  never gets from a bank or a bridge into a river that was in spate as her step began.
- What's laid out or torn off stays on the square that she left, and can only be picked up there. A
  step only ever shakes off what dangles, and only as she leaves a wood or a stile.
- An action that's refused changes nothing at all, and every action is refused once the walk is
  over. The two functions that write in the journal are never called after that, even by an action
  that it cut short.
- During a walk, no key moves her more than a square, or takes anything off another square. Only `y`
  walks away from gear that's laid out, and only `q` gives up the walk, each in answer to its
  question. Ctrl-C is outside these proofs: it ends the program at once, without asking.
- Under 80 columns or 24 rows, a key can only ask or withdraw a question, or quit. The walk, the
  screen that she left and what's picked or held don't change. That the window's true size is used
  is only tested.
- Every moor has a way from one station to the other that never enters a river. No step along it is
  refused at any hour, and the land never changes. Clearing that way only turns tarn to bog, and
  changes nothing on a moor that already has one.

Nothing that's drawn is proved. That the map, the step times, the journal, the `*` marks, the
preview and the questions show all this truly is only tested.

Checked at the start of every walk: that everything fits. It's proved that no walk starts unless all
the gear is packed, dry and neat, and that this leaves no cell spare. That the search always finds
such a fit is only tested, and the program would stop if it didn't.

The proofs are about calls that return. They don't rule out a panic or a hang, though digging is
proved never to find a thing still covered. The build counts the cells of all the shapes, and
checks that each of a thing's shapes lies within its bigger ones. The proofs of size and of
repacking rest on that.

The rest is only tested:
- That each key does the action that it should, once.
- That every character can be read against its background, with 16 colours, 256 or full colour. A
  terminal's theme may change the 16, and only xterm's are tried.
- That each shape is in one piece, and which layout a repack chooses.
- That no way of packing by hand beats a plan, so long as nothing changes size while she works.
  That's checked against a slow model that lets each thing fall in every order.
- That a plan gets what came out back in, unless some of it has grown, and shows within a second.
- That the search only proposes moves that she can make. The program would stop if it didn't.
- How the weather wets and dries things, her warmth and energy, what each thing does, how long it
  all takes, when she's lost, how often things snag, when the walk ends, and the score.
- That the way across can be walked in time, even if the rivers never fall. That's tried on 100
  moors, with a walker who never tires or gets cold. Other scripted walkers check that the game can
  be won, and not without opening the pack.
- That a moor's number still gives the land, weather and pack that it did, apart from cleared tarns.

Random play checks the pack and the dropped things again after every key, draws every screen, and
looks on it for each piece of bad news, the latest on the rivers and each `*`. Beside a river, it
compares the map and the step times with what a step would do. It fails unless its walks get as far
as an overflow, a tear, a return for a dropped thing, a river, a spate from the bank and from the
water, a night in the tent and each of the three endings. Other random tests check that what came
out goes back in, from their own record of it, mix keys with resizes, and compare each preview on
the screen with what Enter then does.

## The code
| In src/ | What it has |
|-|-|
| gear, kit | Shapes, and where each thing is, with the claims about the pack |
| morning, repack_steps, best_fit | Finding a perfect fit, finding a repack's steps, and finding a plan's layout |
| square, moor with way_across, tarns and crossings, weather, body | The land and the way over it, the sky and the walker |
| hike, with walking, unpacking, repacking, planning, using and snags | One walk, and each action in it, with the claims about a walk |
| score | What a finished walk is worth |
| app | What each key does |
| view, the `_view` files, pages, paint, contrast | The screen |
