# Reviews

## 2027-01-09, at 70a9555

I played the released page in Chromium by mouse, keys and touch, looked at its layout on ten sizes of screen, and ran the rules by `stet eval`. I tried bunched cups, drags that leave the canvas or are interrupted, keys under a dialog, a huddle of twelve marbles, 150 smears under twelve long rolls, mending a lost round, wins in two tabs, and full storage. On the rules I tried 48 random crowded rounds, 3,000 moves of the cups, and the hints of lessons 2 to 8 at 60 angles of the wheel, from 1.5 rpm slow to 0.5 fast.

Nothing panicked, every hint filled its cup, and I saw no proved rule broken. The three bugs are all in the controls. Each begins in a fresh free play at 1280 by 800.

### Bugs, worst first

**1. A slider that's held goes on changing the round behind Look back.**
- Input: roll one marble and let it end. Roll a second at 70 rpm, with the ramp as it begins. While it rolls, choose Plum under Cup, and hold the mouse down on Place's thumb. Press L, move the mouse 12 pixels to the right, let go, and press Escape.
- Right: Plum stays at 210°, and "Marble 2 made 2 loops and landed in the Plum cup.", as happens if the mouse keeps still. README.md says "Any dialog ends a drag", and that a marble that was rolling when Look back opened ends where it would have.
- Seen: Plum moved to 243° behind Look back, where it couldn't be seen, and "Marble 2 made 2 loops and fell on the floor." In the same way, Tilt went from level to 0.5° behind How to play.

**2. While a marble is on the ramp, a press can miss the ramp that's drawn.**
- Input: set Aim 270, Speed 5, Around 90 and Reach 0. From 91 rpm, roll a marble each second, or as soon after as Roll allows. The sixth waits about five seconds. Meanwhile drag the gold knob 90 pixels left and 110 down, and let go. The drawn ramp holds still, so click its knob again.
- Right: a click on the drawn knob takes hold of it, and Around and Reach stay at 90° and 0 mm. README.md says that the knob aims the ramp and sets its speed.
- Seen: the click threw the ramp to Around 68° and Reach 125 mm, which the picture didn't show until the marble had landed. In random huddles on the rules, a wait lasted up to 28 seconds.
- A cup can take the press too. Put Ivory at 280°, set Aim 90, Speed 35, Around 270 and Reach 200, and roll. Before the marble lands, set Around to 180, and drag the part of the ramp that's drawn over Ivory. The cup moved, to 271°. README.md and the ticket say that where the ramp is drawn over a cup, a press takes the ramp.

**3. End or Home on Place can send a cup away from where it was sent.**
- Input: put Cobalt at 18°. Choose Oxblood, and press End on Place twice.
- Right: 358° both times. README.md says that a cup that's sent where there's no room takes the nearest place that has some, and only an arrow key hops over.
- Seen: 358°, and then 38°, on the far side of Cobalt. A third press gives 358° again. With Oxblood at 341°, Home takes Cobalt to 1° and then to 321°.

### For the owner to decide

README.md names the first three, so they aren't counted as bugs.

- **Should typing a glaze's name in Cup play the game?** Typing "Ivory" there rolls a marble, which can't be taken back. "Cobalt" brakes the wheel, turns the aim by 3° and opens Look back.
- **Should What if warn when its shot can't be repeated?** Roll at 80 rpm in free play, press Reverse, look back, and set Wheel to 70. It says "This would make 2 loops, then fill the Plum cup.", but after Use this shot the marble lands in Oxblood. In lesson 8, where What if costs a star, the first ramp at 90 rpm fills Plum at just 8 of 120 angles of the wheel, and no control sets that angle. Only README.md warns of either.
- **Should Start over ask first?** One click wipes the tracks and every replay for good, and it stands 6 pixels from Look back in free play.
- **Should loops in opposite directions cancel?** If the wheel is reversed and kicked under a marble that has made 2 loops, its count falls to "no loops" as it goes on circling, and then rises again. README.md says only that a loop is a full turn of the heading.
- **Should Roll keep the focus?** Pressing Enter on Roll drops the focus, so a second Enter does nothing, even once Roll is enabled again. R still works.

## 2027-01-09, a second review, at 8ee0fe9

I looked where the first review didn't, mostly at the lessons, the plate and the browser around the page. In Chromium I tried a reset of the graphics, blocked and damaged storage, saving the picture, reduced motion, high contrast, other keyboards, smears over the axis, and five minutes of the demo. I checked what a dialog puts under the pointer as it opens or closes, on twelve sizes of screen. I played 14 rounds of random presses, drags and resizes, and compared each of their 139 marbles' news with its replay's. On the rules, I ran 24 huddles while moving the cups, and no marble sank more than 1.3 mm into another.

Nothing panicked, and I saw no proved rule broken. There are five more bugs, numbered on from the first review's. Touch and the GPU were emulated.

### Bugs, worst first

**4. Once the browser resets its graphics, the clay and its tracks are gone until a reload.**
- Input: in Chromium with GPU canvases, roll a marble in free play, and then restart the GPU process, as a driver's reset does. I started Chromium with `--use-gl=angle --use-angle=swiftshader --enable-unsafe-swiftshader --ignore-gpu-blocklist --enable-gpu-rasterization`, and sent DevTools' `Browser.crashGpuProcess`. Both canvases got `contextlost` and then `contextrestored`.
- Right: the clay and its tracks come back with the rest of the room. SPEC.md has marbles leave their tracks on the clay, and the track and the path always describe the same motion.
- Seen: the game went on with no warning, but the wheel was bare wood, and the riding view an empty ring. The paths in the room were drawn, with no tracks. New marbles left none either, even after Start over or in another lesson. Look back, opened afterward, still had the clay and the track.
- A plate that was open at the time went blank.

**5. On a phone, the plate opens with Next where Kick was, so a kick can wipe the round.**
- Input: at 360 by 640, fill lesson 1's cup by rolling at 60 rpm. Tap the middle of Kick 0.7 seconds after the marble lands, and again 0.6 seconds later. The plate opens by itself between the two taps.
- Right: the round is still there, and its plate can be saved. The player was pressing a pedal, and had no time to see the plate. The page already guards the plate against a key that was meant for the wheel.
- Seen: the second tap, a fifth of a second after the plate opened, pressed "Next: A quarter turn". The tracks, the plate and the replays were gone for good, though the stars were kept. The same happened at 412 by 780, and with Roll at 667 by 375. With taps 0.35 seconds apart, the first one on the plate was ignored, and the next pressed Next.

**6. On a phone, dragging the ramp by its bamboo can aim it, and not move it.**
- Input: at 390 by 800, in lesson 1, set Aim to 0. Put a finger on the middle of the bamboo that shows, clear of the gold knob, and drag it 60 pixels left.
- Right: the ramp moves, and keeps Aim 0° and Speed 19, as it does at 1280 by 800. README.md and How to play say that dragging the ramp places it, and dragging its knob aims it.
- Seen: it stayed at Around 90° and Reach 120 mm, and went to Aim 42° and Speed 35. Only the few pixels at its lip moved it, and at Speed 5 no point that I tried along it did. It's much the same at 360 by 640 and at 667 by 375, and with Aim 355 and Speed 22, as lesson 2's first hint sets them.

**7. The hint goes on saying that the ramp is set for a cup, after the page has set it for a miss.**
- Input: in lesson 4, roll at 70 rpm, and let the marble fall. Press Hint, and then marble 1 in the tray, which sets its shot up again.
- Right: the hint's sentence goes, since neither the ramp nor the gold mark is the hint's any longer.
- Seen: with the first shot's ramp and "Roll at 70", the news still said "The ramp is set for the Cobalt cup. Kick past the gold mark, and roll as the wheel slows to it." Doing so gave "Marble 2 made 2 loops and fell on the floor." The sentence also outlasts Use this shot.

**8. Taking Look back's slider with the mouse doesn't pause the replay.**
- Input: look back at a roll of ten seconds, and press Play. Two seconds in, press the mouse on the slider's thumb, and hold it still.
- Right: it pauses at 2.09 s, as it does under a finger. README.md says "Taking the slider or choosing another marble pauses it."
- Seen: it played on from under the pointer. Two seconds later it was at 4.11 s, with the button still held.

### For the owner to decide

- **Should the page work in high contrast?** With forced colors on, a lesson that has never been won shows three solid stars. The gauge's bar, the hint's gold mark and the marbles in hand don't show, and the chosen lesson's tab is white on pale pink.
- **Should the letter keys work on a keyboard that isn't Latin?** With a Russian layout, the K key doesn't kick.
- **Should Next move the focus to the new lesson's tab?** Click lesson 1's tab, win by the keys, and press Next. Lesson 2 starts with the focus on tab 1, so the Left arrow goes to free play.
