# It Fit This Morning

A long hike with a backpack packed in layers, played in the terminal.

Walk east across a generated moor, and catch the last train at 18:00 on day 3. Everything fits when
you set out. But reaching a thing means laying out all that's above it, in whatever is falling, and
damp or hastily folded gear comes back bigger. What won't go in dangles outside, where it snags in
woods and on stiles, and may be pulled off. Watch the forecast, and put on top what you'll need next.

    stet build
    tmp/main        # a new moor
    tmp/main 7      # moor 7, with the same weather and pack each time

It needs a UTF-8 terminal of at least 80 by 24. A walk is one sitting, and nothing is saved.

## Keys
| Key | What it does |
|-|-|
| Arrows | Walk. In the gear list, Up and Down pick a thing |
| Space | Open or close the gear list |
| A thing's letter | Pick it, and show what's in its way. Press it again, or Enter, to use it or take it off |
| `u`, `p`, `h` | In the gear list: lay the thing out, pack it by hand, or hang it outside |
| `r`, `x` | Put back all that's laid out, folded neatly or stuffed in quickly |
| `d`, `e` | Lay out all the wet gear, or empty the pack |
| `z` | Wait half an hour, as for things to dry |
| `?`, `q` | Help, and quit (twice) |

While you pack by hand, Left and Right move the thing, Up turns it, `f` changes its fold and Down
lets it go. So `c` `c` `r` digs out the raincoat, puts it on and repacks, and `t` `t` `b` `b` pitches
the tent and sleeps.

## What's proved, and what's tested
Proved, for each operation that moves or wets a thing:
- No two things in the pack overlap, and nothing sticks out of it.
- A packed thing doesn't move, or get wetter or drier, until it's laid out, and that only happens
  when nothing is above it. A thing that's packed never goes under what was already there.
- A thing that falls or is laid out lands on the walker's square. It never moves to another while
  it's on the ground, and can only be picked up from that square.
- There's always exactly one of each thing.

It's also proved that the formula for size makes a soft thing bigger with each step of wetness and
with a hasty fold, and leaves a hard thing alone. That each shape has that many cells is tested, for
every thing, wetness, fold and turn.

The rest is only tested: that things come to rest on something, that the keys call those operations
rightly (by random play), that the far station can be reached (on generated moors), the weather's
effects, snagging, the score and the screen. Scripted walkers check that the game can be won, and
not without opening the pack. That everything fits in the morning is tested, and checked at the start
of every walk.

## The code
| In src/ | What it has |
|-|-|
| gear, kit | Shapes, and where each thing is. The proofs are here |
| morning, repacking | Finding a perfect fit, and planning a repack |
| square, moor, weather, body | The land, the sky and the walker |
| hike, with walking, unpacking, using and snags | One walk, and each action in it |
| score | What a finished walk is worth |
| app | What each key does |
| view, the `_view` files, pages, paint | The screen |
