# Reviews

## 2027-01-09, at 70a9555

I played the released page in Chromium by mouse, keys and touch, looked at its layout on ten sizes of screen, and ran the rules by `stet eval`. I tried bunched cups, drags that leave the canvas or are interrupted, keys under a dialog, a huddle of twelve marbles, 150 smears under twelve long rolls, mending a lost round, wins in two tabs, and full storage. On the rules I tried 48 random crowded rounds, 3,000 moves of the cups, and the hints of lessons 2 to 8 at 60 angles of the wheel, from 1.5 rpm slow to 0.5 fast.

Nothing panicked, every hint filled its cup, and I saw no proved rule broken. The three bugs are all in the controls. Each begins in a fresh free play at 1280 by 800.

### Bugs, worst first

**1. A slider that's held goes on changing the round behind Look back.**
- Input: roll one marble and let it end. Roll a second at 70 rpm, with the ramp as it begins. While it rolls, choose Plum under Cup, and hold the mouse down on Place's thumb. Press L, move the mouse 12 pixels to the right, let go, and press Escape.
- Right: Plum stays at 210°, and "Marble 2 made 2 loops and landed in the Plum cup.", as happens if the mouse keeps still. README.md says "Any dialog ends a drag", and that a marble that was rolling when Look back opened ends where it would have.
- Seen: Plum moved to 243° behind Look back, where it couldn't be seen, and "Marble 2 made 2 loops and fell on the floor." In the same way, Tilt went from level to 0.5° behind How to play.

**2. While a marble is on the ramp, a press can miss the ramp that's drawn.**
- Input: set Aim 270, Speed 5, Around 90 and Reach 0. From 91 rpm, roll a marble each second, or as soon after as Roll allows. The sixth waits about five seconds. Meanwhile drag the gold knob 90 pixels left and 110 down, and let go. The drawn ramp holds still, so click its knob again.
- Right: a click on the drawn knob takes hold of it, and Around and Reach stay at 90° and 0 mm. README.md says that the knob aims the ramp and sets its speed.
- Seen: the click threw the ramp to Around 68° and Reach 125 mm, which the picture didn't show until the marble had landed. In random huddles on the rules, a wait lasted up to 28 seconds.
- A cup can take the press too. Put Ivory at 280°, set Aim 90, Speed 35, Around 270 and Reach 200, and roll. Before the marble lands, set Around to 180, and drag the part of the ramp that's drawn over Ivory. The cup moved, to 271°. README.md and the ticket say that where the ramp is drawn over a cup, a press takes the ramp.

**3. End or Home on Place can send a cup away from where it was sent.**
- Input: put Cobalt at 18°. Choose Oxblood, and press End on Place twice.
- Right: 358° both times. README.md says that a cup that's sent where there's no room takes the nearest place that has some, and only an arrow key hops over.
- Seen: 358°, and then 38°, on the far side of Cobalt. A third press gives 358° again. With Oxblood at 341°, Home takes Cobalt to 1° and then to 321°.

### For the owner to decide

README.md names the first three, so they aren't counted as bugs.

- **Should typing a glaze's name in Cup play the game?** Typing "Ivory" there rolls a marble, which can't be taken back. "Cobalt" brakes the wheel, turns the aim by 3° and opens Look back.
- **Should What if warn when its shot can't be repeated?** Roll at 80 rpm in free play, press Reverse, look back, and set Wheel to 70. It says "This would make 2 loops, then fill the Plum cup.", but after Use this shot the marble lands in Oxblood. In lesson 8, where What if costs a star, the first ramp at 90 rpm fills Plum at just 8 of 120 angles of the wheel, and no control sets that angle. Only README.md warns of either.
- **Should Start over ask first?** One click wipes the tracks and every replay for good, and it stands 6 pixels from Look back in free play.
- **Should loops in opposite directions cancel?** If the wheel is reversed and kicked under a marble that has made 2 loops, its count falls to "no loops" as it goes on circling, and then rises again. README.md says only that a loop is a full turn of the heading.
- **Should Roll keep the focus?** Pressing Enter on Roll drops the focus, so a second Enter does nothing, even once Roll is enabled again. R still works.
