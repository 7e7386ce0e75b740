# Reviews

## 2027-01-09, after rivers in spate (3b8271a)
No bug found. Four gaps that the notes already allow are listed below, for the owner to decide.

### What was tried
- The built program on a terminal: the ticket's eight cases, windows from 1 by 1 to 500 by 200, keys
  straight after a resize or an Escape, bytes that aren't UTF-8, bad arguments, and no terminal.
- 21,000 random walks with plans, wanted things and nights out, reading the screen after every key.
  Nothing panicked, and no key took over 150 ms. All bad news was shown, each preview was what Enter
  did, and the step times agreed with what a step did. No quick plan left more dangling than `r` or
  `x`. While nothing changed size, none lost to them on wanted things or minutes either.
- Starting each of the 100,000 moors that can be picked at random. Each took under 60 ms.

Rule 16 wasn't checked against the old build, and rule 13 only against `r` and `x`.

### For the owner to decide
Keys are given from just after the opening help is closed. `>`, `<`, `^` and `_` are the arrows, `!`
is Enter, and a space is Space.

1. **After a night's sleep, the journal often says that the rivers rose, and not that they fell.**
   On moor 1, type `ccjjr`, `z` twenty times, and `ttbb`. She wakes at 06:00 with the rivers down,
   but the journal's last words are "The rivers rise.". "The rivers fall." isn't shown, then or
   later. No river is in sight, so nothing corrects it, and a player could wait or go round for
   nothing. The same keys do this on 31 of the first 100 moors, and 1,341 of the random walks met
   it. The ticket and README.md say that the journal tells of both, but NOTES.md lets good news be
   left out for lack of room. In two walks the fall was cut off with no bad news at all. Should it
   always be shown?
2. **When she's lost, the screen may not say whether she can wade in (rule 15).** "No bearing"
   replaces all the step times, and a dropped thing's `!!` hides its river square. On moor 7874,
   type `ccjjr>>>>^^^>^vfef!>>vfef!^>>aa dku vefe!+eupsv  v!>__ff v!>_ff v!>ss >y`. Neither shows
   that Left will be refused, though the `§§` on the squares nearby hints at it. Nothing false is
   shown, and trying costs no time. Does "always tell me truly" allow that?
3. **A plan may soak a thing for nothing, and the preview doesn't say so.** On moor 7959, type
   `ccjjr>kjlbh> j+ >>>s+ >>>a+ >s+ v`, which leaves her in a river. The preview shows three minutes
   and the same pack. Enter unties the sleeping bag, lays it in the river and hangs it again, which
   takes it from 50% wet to 69%. NOTES.md allows untying and hanging again. Should a plan that gains
   nothing say "Nothing to do."?
4. **A spate can leave her no way on.** On moor 31, after `ccjjr>>_>_>_>>>>>^>>^^>>>>`, it's 16:09,
   and bridges alone can't take her across, so she has to wait until 20:00. This is the open
   question at the top of NOTES.md.

## 2027-01-09, a second look (33ee69f)
One bug found. The four gaps above are still open, and there are no new ones.

### Bugs
1. **On a terminal with 16 colours, part of the gear list and much of the map can't be seen.** Their
   characters are drawn in the same colour as their background. It happens with `TERM` set to
   `xterm`, `linux`, `screen`, `tmux` or `putty`, and no `COLORTERM`. Start with
   `env -u COLORTERM TERM=xterm tmp/main 7`, and close the help.
   - Press `b`. The picked row should read `▸b sleeping bag   under 5  dry      0%  6`. All that can
     be seen is `▸b sleeping bag`, since the rest is grey on the same grey (SGR 90 on 100). So
     picking a dry, packed thing hides its place, its water and its size.
   - In place of that, type `ccjjr`, Right eight times and `z` twenty times. It's 20:59, and she's on
     the bank with the river to her south. The map should show the river as `~`. Every `~` is blue
     on the same blue, and the heather that she remembers is that blank blue too, so the river can't
     be told from dry land. Only the `↓ 39m` in the step times says that she can go that way.
   - Even in daylight, after Right eight times, the path's `··` and most `♣` are invisible, as are
     both in the help's key. In random walks, so were some walls, tarns and high ground.

   All of this should be readable. README.md asks only for a UTF-8 terminal of 80 by 24, and says
   that the map shows rivers as `~~`. Rule 15 has the map always tell whether she can wade in. The
   same keys show everything with `NO_COLOR=1` or `TERM=xterm-256color`.

### What was tried
- Colour: eight values of `TERM`, and 6,400 screens each from the built program at 16 and at 256
  colours, looking for characters that match their background. At 256 there were none. At 16, the
  pack, the journal, `@`, `!!` and `§§` always showed.
- Rule 16, against the code from before spates (ca8d66a): 5,000 random walks, up to the first hard
  rain. She waded in 752 and strayed in 882. The time, place, gear, body and journal agreed after
  every key.
- Rule 13, against a separate search of every way to pack by hand: 26,831 plans from random walks in
  real weather, 8,154 of them with over eight loose things. It beat twelve, all outside the rule. In
  one, a size changed and changed back. In eleven, the plan's own layout would have swollen a thing,
  so she repacked, as the owner has agreed.
- The slowest cases: 52,488 searches for a layout, covering every mix of wetness with both folds and
  two things wanted, took at most 38 ms each. 1.2 million moors from the whole range of numbers each
  started within 24 ms.
- The built program: Ctrl-Z and `fg` while packing by hand, pasted text, four signals, closing the
  terminal, `g` after an ending, and `n` after the last moor. All behaved.
