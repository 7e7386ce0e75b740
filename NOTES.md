# Notes

## Open questions
None.

## Rules that must always hold
1. Nothing comes out of my pack while anything covers it. The things that are marked as in the way
   are exactly those that she lays out first.
2. No two things in my pack overlap, and nothing sticks out of it.
3. A thing's size follows its wetness and its folding, and nothing else. Wetter or hastier is
   bigger.
4. None of my gear ever vanishes or doubles. Whatever I drop stays on the square where it fell,
   until I'm back there to pick it up.
5. It did fit this morning: I set out with everything packed, and not a cell to spare.
6. What came out of my pack since I last packed anything goes back in, so long as none of it has
   grown and nothing else is laid out with it.
7. So long as nothing changes size while she works, no way of doing a plan's job by hand, with that
   fold, is better. That's judged by the least left dangling (each thing at its dry, neat size),
   then wanted thing 1 on top, then wanted thing 2 on top, and then the fewest minutes. Even if
   sizes change, a quick plan never leaves more dangling than a finished repack with that fold.
8. What the preview shows is what I get: the same pack, the same things dangling and the same
   minutes, in any weather. Wanting things and looking at plans never changes the walk: no time
   passes, nothing moves, and her later luck is the same.
9. At any hour, there's a way from station to station without wading or waiting.
10. The map and the step times always tell me truly whether she can wade in. During a walk, the last
    that the journal shows about the rivers is true too.
11. While the window is too small, no key passes time, moves her or moves any gear.
12. No character is hidden by the colour of its background.
13. A moor's number always gives the same walk.

## Other rules that a player would notice

### Gear
- One thing covers another if any of its cells is above any of the other's, in the same column of
  the pack, whether or not they touch.
- Only cloth and paper swell. Each step of wetness (damp from 20%, soaked from 70%) and a hasty fold
  add one cell to such a thing, or two to the tent and the sleeping bag.
- Gear neither gets wet nor dries inside the pack. Outside it, gear dries in the sun, twice as fast
  on high ground, slowly under cloud, and in any weather at a bothy. Dew falls at night. A river
  soaks what's laid in it, and wading wets what dangles.
- Trees keep off two thirds of the rain and of the sun, and all the mist and dew. Nothing dries
  under them in cloud.
- A pitched tent shelters all that's laid out except itself, until it's packed, hung or left. What
  it shelters dries very slowly, whatever the sky. It needs path, heather, wood or high ground.
- The sleeping bag gives a two-hour nap, or from 18:00 sleep until 06:00, going by the time at
  which she has it out. She wakes if she gets too cold.
- There are five meals, gas for four brews, and five hours of light, which run down whenever she's
  awake with the lamp on.
- If a thing has stopped being of use by the time that she has dug it out, as when the spare socks
  get wetter than her feet, she leaves it laid out. The digging has still taken its time.

### Repacks and plans
- A thing has grown if it's bigger, when its turn comes to go back, than it was in the pack. Wearing
  it, hanging it or walking on meanwhile makes no difference. In a plan, it has also grown if it's
  bigger when she starts to pack, since she chooses the layout by those sizes. It has just come out
  if she has packed nothing since.
- A repack leaves alone what's already packed or dangling. It tries the layout from her last step,
  then the morning's, then biggest first, and uses whichever leaves least outside, at dry sizes. If
  that would hang something, she tries retracing her digging: the last thing out goes in first, and
  each goes where it was. She does so if that leaves less outside. She also does so if the first way
  would hang a thing though all of it has just come out and none has grown, even if rain or cold
  then swells a thing as she retraces, and more dangles.
- In a plan, she chooses again after each move, at the sizes that things have by then, and hangs
  what's left at the end. A dangling thing takes two minutes to untie, and none if it stays. Untying
  lays it out with the rest, so she may hang a thing that has just come out to take in a bigger one.
  She may also untie a thing, find that it has swollen, and hang it again. A quick plan that would
  only do that is "Nothing to do.", even if it would have dried the thing.
- A plan gives way to a repack, whatever is wanted, if sizes change so that the repack would leave
  less dangling, or so that the plan would hang a thing though all of it has just come out and none
  has grown. That's so even if only the plan's own layout would swell a thing, so a wanted thing may
  be buried. A full plan gives way too, once it has laid everything out. A repack that the walk's
  end would cut short doesn't count.
- A plan isn't shortened to beat the cold or the train. If the walk would end, even in its last
  minute, the preview says "The walk would end first.", never "Nothing to do.", and shows no pack.
  Enter still starts it. After a finished plan, the journal says "It all goes in.", or else names
  all that dangles as bad news, including what dangled before.
- Any thing can be wanted, wherever it is, and using it leaves it wanted. If the first stops being
  wanted, the second becomes 1. A third is refused. A new walk starts with none.

### The walk
- The walk ends at the far station, when her warmth runs out, or once 18:00 on day 3 has passed.
  Nothing more happens to her after that, even partway through an action.
- Only a walker who catches the train scores: 200, 50 for each thing that she still has, 1 for each
  5 minutes to spare, and 300 if nothing is lost or dangling.
- The forecast is right about this hour and the next. Later changes may be an hour out, so a
  two-hour spell may not be forecast at all until it's an hour away.
- Below 30% warmth she can only fold hastily. With no energy left, she chills fast.
- A limp, weariness (below 20% energy) and walking in the dark with no lamp each add half to a
  step's time. Each dangling thing adds a minute. Wet feet, sweating and walking at night cost
  energy.
- She may turn an ankle off the path, most often in the dark, in a river or on wet high ground.
- In mist or unlit dark, she may stray sideways from heather, bog or high ground, unless she has
  read the map in the last three hours. A damp map shows half as far, and a soaked one can't be
  read.
- Things snag as she leaves a wood or a stile. One that's pulled off lies on that square, and is
  only marked on the map once she misses it, an hour later.
- Where tarns would cut off every way that keeps out of the rivers, as few tarn squares as possible
  are bog instead.

### The screen and its questions
- "Squares left" is the number of steps to the far station, if nothing were in the way.
- The journal tells of the rivers wherever she is, and their rise is bad news. Every river on the
  map shows its present state, even out of her sight.
- All the bad news from an action is shown, and so is its last "The rivers fall.", in order. If the
  journal is too small for them, they cover the bottom of the map and the pack until the next key.
  Other news is left out when there's no room for it too.
- The question about leaving gear is asked first, even if a wall or a spate then refuses the step.
- While she packs by hand, `q` only puts the thing down. Neither that `q` nor one that closes the
  preview counts toward the two that quit.
- In a window that's too small, `q` asks before giving up, even over the help or while she packs by
  hand, and once the walk is over it quits at once. Any other key only withdraws a question.
- A question outlasts a resize. If `q` has asked, that shows on every screen, and the next `q`
  quits. The question about leaving gear only shows, and can only be confirmed, in a big enough
  window.
- A character can be read if it has a contrast of 3 to 1 with its background, and one that hasn't is
  lightened or darkened until it has. With 16 colours that's judged by xterm's shades, whether or
  not the terminal brightens bold text or has bright backgrounds.
