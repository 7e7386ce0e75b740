# Reviews

## 2027-01-09, after rivers in spate (3b8271a)
No bug found. Four gaps that the notes already allow are listed below, for the owner to decide.

### What was tried
- The built program on a terminal: the ticket's eight cases, windows from 1 by 1 to 500 by 200, keys
  straight after a resize or an Escape, bytes that aren't UTF-8, bad arguments, and no terminal.
- 21,000 random walks with plans, wanted things and nights out, reading the screen after every key.
  Nothing panicked, and no key took over 150 ms. All bad news was shown, each preview was what Enter
  did, and the step times agreed with what a step did. No quick plan left more dangling than `r` or
  `x`. While nothing changed size, none lost to them on wanted things or minutes either.
- Starting each of the 100,000 moors that can be picked at random. Each took under 60 ms.

Rule 16 wasn't checked against the old build, and rule 13 only against `r` and `x`.

### For the owner to decide
Keys are given from just after the opening help is closed. `>`, `<`, `^` and `_` are the arrows, `!`
is Enter, and a space is Space.

1. **After a night's sleep, the journal often says that the rivers rose, and not that they fell.**
   On moor 1, type `ccjjr`, `z` twenty times, and `ttbb`. She wakes at 06:00 with the rivers down,
   but the journal's last words are "The rivers rise.". "The rivers fall." isn't shown, then or
   later. No river is in sight, so nothing corrects it, and a player could wait or go round for
   nothing. The same keys do this on 31 of the first 100 moors, and 1,341 of the random walks met
   it. The ticket and README.md say that the journal tells of both, but NOTES.md lets good news be
   left out for lack of room. In two walks the fall was cut off with no bad news at all. Should it
   always be shown?
2. **When she's lost, the screen may not say whether she can wade in (rule 15).** "No bearing"
   replaces all the step times, and a dropped thing's `!!` hides its river square. On moor 7874,
   type `ccjjr>>>>^^^>^vfef!>>vfef!^>>aa dku vefe!+eupsv  v!>__ff v!>_ff v!>ss >y`. Neither shows
   that Left will be refused, though the `§§` on the squares nearby hints at it. Nothing false is
   shown, and trying costs no time. Does "always tell me truly" allow that?
3. **A plan may soak a thing for nothing, and the preview doesn't say so.** On moor 7959, type
   `ccjjr>kjlbh> j+ >>>s+ >>>a+ >s+ v`, which leaves her in a river. The preview shows three minutes
   and the same pack. Enter unties the sleeping bag, lays it in the river and hangs it again, which
   takes it from 50% wet to 69%. NOTES.md allows untying and hanging again. Should a plan that gains
   nothing say "Nothing to do."?
4. **A spate can leave her no way on.** On moor 31, after `ccjjr>>_>_>_>>>>>^>>^^>>>>`, it's 16:09,
   and bridges alone can't take her across, so she has to wait until 20:00. This is the open
   question at the top of NOTES.md.
